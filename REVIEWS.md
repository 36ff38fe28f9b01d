# Reviews

## 2027-01-09, of f2b82fc

**No bug found.**

### What was tried

In the built page, in Chromium:

- Fourteen whole shows over all three nights, each from a link that a separate encoder wrote, with
  random cues and keys. The kept cues, the standby cue, Go's warning, the red zones, the cue counts
  and the paper's blanks all agreed with a separate model or with what was shown during the show.
- Garbled, lengthened and very long addresses. The same link twice, and in two tabs at once. Two
  tabs saving together, Back and Forward, and a link that clashes with a saved cue.
- A whole show with storage blocked, full or holding junk, and with no Web Audio.
- Double clicks and double taps on the sheet as its rows move, held keys on Go, keys after the
  focused button has gone, and muting a pin while it's dragged.
- That every control can be reached in the lobby, a pause and the help, at 14 window sizes from
  320 by 568 to 2560 by 700.

In tests that weren't committed:

- All 99,999 plays on all three nights have 24 lines in order, no actor saying two things at once,
  and no two disturbances at once.
- A perfect operator got every word across in 503 plays on each night. Following the stage manager
  earned at least four stars in 4,340 more plays, with each of the three habits.

### For the owner to decide

Each of these was seen, and follows from a choice that README.md or the ticket gives.

1. **Opening a link can put your own cue sheet out of reach.** Open the page with no number, save
   cues, and then open a friend's link. The address with no number now opens the friend's play.
   Your cues are still kept, but your play's number was never in the address bar, and nothing lists
   the plays that have cues. Unless you copied the sheet's link first, there's no way back to them.
2. **Following the clash message with a reload leaves neither cue.** Save cue 2 in play 116, and open
   a link with another cue 2. The sheet says "Your own cue 2 was kept. To use the link's, delete
   yours and open it again." Delete it: the message stays, but the address loses its cues. So a
   reload leaves line 2 empty, and only the original link brings the sender's cue.
3. **The address bar can be copied, but isn't kept up to date.** Open a link, replace cue 1 and save
   cue 6: the address still carries the old cue 1, and no cue 6. After New script it still says
   `?play=116`, so a reload leaves the new play. Only the sheet's own link is current.
4. **Back can restore a deleted cue.** Open a link, go to the address with no number in the same tab,
   delete cue 3, and press Back. If the browser loads the earlier page afresh, cue 3 is saved again.
5. **A link that loses its `&q` says nothing.** Cut off there, or with `&` turned into `&amp;`, it
   opens the play with no cues and no message.
6. **The paper can print a word that the filters made faint.** With all three on F5 in play 116's
   rehearsal, the shouted "school" is played 7.3 dB under its judged level, and counts as heard.
   That's within the limit that README.md gives.
