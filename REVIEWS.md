# Reviews

## 2027-01-09, of f2b82fc

**No bug found.**

### What was tried

In the built page, in Chromium:

- Fourteen whole shows over all three nights, each from a link that a separate encoder wrote, with
  random cues and keys. The kept cues, the standby cue, Go's warning, the red zones, the cue counts
  and the paper's blanks all agreed with a separate model or with what was shown during the show.
- Garbled, lengthened and very long addresses. The same link twice, and in two tabs at once. Two
  tabs saving together, Back and Forward, and a link that clashes with a saved cue.
- A whole show with storage blocked, full or holding junk, and with no Web Audio.
- Double clicks and double taps on the sheet as its rows move, held keys on Go, keys after the
  focused button has gone, and muting a pin while it's dragged.
- That every control can be reached in the lobby, a pause and the help, at 14 window sizes from
  320 by 568 to 2560 by 700.

In tests that weren't committed:

- All 99,999 plays on all three nights have 24 lines in order, no actor saying two things at once,
  and no two disturbances at once.
- A perfect operator got every word across in 503 plays on each night. Following the stage manager
  earned at least four stars in 4,340 more plays, with each of the three habits.

### For the owner to decide

Each of these was seen, and follows from a choice that README.md or the ticket gives.

1. **Opening a link can put your own cue sheet out of reach.** Open the page with no number, save
   cues, and then open a friend's link. The address with no number now opens the friend's play.
   Your cues are still kept, but your play's number was never in the address bar, and nothing lists
   the plays that have cues. Unless you copied the sheet's link first, there's no way back to them.
2. **Following the clash message with a reload leaves neither cue.** Save cue 2 in play 116, and open
   a link with another cue 2. The sheet says "Your own cue 2 was kept. To use the link's, delete
   yours and open it again." Delete it: the message stays, but the address loses its cues. So a
   reload leaves line 2 empty, and only the original link brings the sender's cue.
3. **The address bar can be copied, but isn't kept up to date.** Open a link, replace cue 1 and save
   cue 6: the address still carries the old cue 1, and no cue 6. After New script it still says
   `?play=116`, so a reload leaves the new play. Only the sheet's own link is current.
4. **Back can restore a deleted cue.** Open a link, go to the address with no number in the same tab,
   delete cue 3, and press Back. If the browser loads the earlier page afresh, cue 3 is saved again.
5. **A link that loses its `&q` says nothing.** Cut off there, or with `&` turned into `&amp;`, it
   opens the play with no cues and no message.
6. **The paper can print a word that the filters made faint.** With all three on F5 in play 116's
   rehearsal, the shouted "school" is played 7.3 dB under its judged level, and counts as heard.
   That's within the limit that README.md gives.

## 2027-01-09, a second review, of 84fa037

**Two bugs found,** both in the page and not in its rules. Each was seen in the built page in
Chromium, with the touch screen or the color setting emulated, and not on a real device.

### Bugs

1. **On a touch screen, Go and the switches ignore a tap while another finger is on the desk.**
   - *Input.* At 390 by 844, open the ticket's four cues,
     `?play=116&q=41iNNNNN2NfNNNN3NNiNNN4NoNNNN1712757816`, and raise the curtain. Drag the Narrator's
     fader down and keep that finger on it. With another finger, tap the Dragon's switch, and then
     Go 1, which is enabled.
   - *Right answer.* The Dragon is muted, and then cue 1 fires. The ticket has the show run on a
     phone, and riding a fader while muting gossip is the game. A second finger does work on another
     fader and on a pin.
   - *What it did.* Nothing, then or after both fingers were lifted, and with no warning. The Dragon
     stayed on, and Go still read "Go 1". The same tap by itself fires the cue. A filter's switch and
     Pause are ignored in the same way, and tapping two actors' switches together mutes neither.
2. **With a high-contrast theme, a review shows five stars whatever it earned.**
   - *Input.* Turn on forced colors, as a Windows contrast theme does. In DevTools that's Rendering,
     `forced-colors: active`. Open `?play=116`, raise the curtain and touch nothing.
   - *Right answer.* No stars: 36% of the words earns one, and the scandal costs it. That's what the
     page shows in its own colors.
   - *What it did.* It showed five identical solid stars, in the paper and then beside "Best 36%" on
     the playbill. In the same setting the paper's blanks and the legend's swatches can't be seen, so
     a lost line is just its speaker's name. Nor can the faders' tracks, red zones and meters, which
     leaves each fader a bare number.

### What was tried

- Nine whole shows, three on each night, with random faders, switches, filters and B. A separate
  model followed the page tick by tick. Every loop gain, note and ring, the time spent howling, and
  all 1,792 words and blanks agreed with it.
- The real sound: hiding the tab in a howl, leaving and coming Back in one, the applause, and a
  whole show on a slowed processor with all three filters jumping. No sample that was read passed 0.49.
- In tests that weren't committed, two closing nights at each of five sample rates from 8 to 192 kHz
  played every line within 2 dB of how it's judged. With all three filters on each note up to E6, over
  every version of every line, the worst line lost 4.2 dB and the worst word 7.3, as README.md says.
- The site in a subfolder. A cached or frozen tab whose cues were changed meanwhile. Two tabs' best
  reviews. Saving during a show with storage full.
- The keys with Caps Lock, modifiers and other layouts, from each kind of control, and under the help.
- Whether the faders stay put through a show, at nine window sizes, and a link with 24 clashes at six.

### For the owner to decide

1. **A finger doesn't grip a fader as a mouse does.** At 390 by 844, a tap near the top or bottom of
   the cap moves the fader 3 dB, where a click near its top leaves it alone. A drag that starts more
   sideways than down (18 pixels across and 14 down) is ignored, however far down it then goes.
2. **New script can put your own cue sheet out of reach too,** as a link can in the first review. Open
   the page with no number, save a cue, press New script and save another. The address with no number
   now opens the second play, and the first one's number was never in the address bar.
3. **At 320 pixels wide the faders shift during a show,** by up to 47 pixels, as the labels above
   them wrap. At the sizes from 360 up they stay put.
4. **A Cyrillic layout has no letter keys.** README.md says that the keys go by their letters, and
   Й, in Q's place, does nothing.
