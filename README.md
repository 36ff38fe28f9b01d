# Sound for the School Play

You're on sound for Class 4's play. Six children babble their way through a generated script,
wander up to the loudspeakers, whisper, shout, and gossip in the wings with their microphones on.
Two minutes later the school paper prints the script, with every word that nobody heard blanked
out. The page synthesizes all of its own sound.

It's written in Stet, whose pages are experimental. It has been tried only in Chromium.

    stet run --watch    # serves it at http://127.0.0.1:8080, and needs Node 22.15 or later
    stet release        # writes the site to site/dist

Browsers allow the sound only over https or from the same machine. Without it, you can mix by sight.

## How to play

Start with the dress rehearsal, where the stage manager tells you what to do next.

- **Faders.** Push up for a whisper, and pull down for a shout. The red part of a fader is where
  that microphone will ring.
- **Switches.** Mute whoever isn't needed. That gives the others more margin, and keeps the gossip
  private.
- **Filters.** Each open microphone is a pin on the chart, at the note that it would ring at. Press
  a pin, and one of the three filters cuts that note. Pressing a ringing pin again adds another
  filter: one that's off, or else one from another note. Pins that are close together spread their
  heads sideways, so that each can be pressed. A pin's stem counts as the pin.
- **Cues.** Save the desk for a line, on the cue sheet or during a show, and Go brings it back.
  The link on the sheet, or in the review, takes your cues to another browser. My plays, on the
  playbill, takes you back to any play that has cues.
- **Keys.** 1 to 6 mute, Q to Y raise, A to H lower, Z, X and C switch a filter for the arrows to
  tune, and P pauses. V is Go, and M saves a cue. B presses the pin of the ringing microphone with
  the highest loop gain, or the lowest number on a tie.

An address such as `?play=7` always gives the same script. One with no play's number opens the play
in which you last saved a cue or got some from a link, even if you've since deleted them. Cues, and
each night's best review, are kept in the browser.

## The rules

**Feedback.** A loop's gain is the fader, less 6 dB for each doubling of the distance from the
nearest loudspeaker (0 dB at one meter), plus 3 dB for each doubling of the open microphones, less the
filters. It rings at the note nearest to the one whose four waves fit that distance, from C4 to C7.
A ring is a tone that's played at the modeled level. It isn't a real delay loop, and it builds more
slowly than one, so that you can react. It grows only while its gain is over 0 dB, and only then
does its microphone count as ringing. Otherwise it dies away until it's at rest. At exactly 0 dB it
falls by 5 dB a second, as it does at −0.1 dB.

**Hearing.** A word is heard if, over its whole length, it has four times the energy (6 dB) of all
the other sounds together: the hall, other voices, rings and distortion. Filters change how the
voices sound, but don't count against them. Each level is rounded down to a whole decibel. Rings at
their faint resting level count too, by 0.2 dB in all, though they aren't played.

**Why a word was lost.** It's "too quiet" if that voice, at that level, would have been lost in the
same hall with nobody else talking, no distortion and nothing ringing. Otherwise the loudest of
gossip, feedback and distortion gets the blame, even if it was faint and only tipped the word. But it's
never "under feedback" unless some ring was above its faint resting level during the word.

**Cues.** A cue holds all six faders and switches, and no filters. It has the number of its line, 1
to 24. The *current* line is the one being said, or else the next, and gossip never counts. A play's
three nights share one sheet, which shows each line as it's written. A saved cue changes only when
you replace or delete it. A damaged one is ignored, and costs no other cue and no best review. If
the browser refuses to keep a change, it lasts until you leave, and the sheet says so.

**Go.** Every show starts with nothing fired. On standby is the first cue that's neither fired nor
passed, and a cue is passed once a later cue's line is current or over. Go waits until the line
before the cue's has begun, though cue 1 needn't. It does just what your hands could, and no cue
fires by itself. It turns red and names exactly the microphones that would be ringing just after it,
but still fires. A cue that's saved during a show is for the current line, and counts as fired. Once
the last line ends, nothing can be fired or saved. A show uses the sheet as it was when the curtain
rose, so what's saved or deleted in another tab waits for the next show.

**Links.** The link on the cue sheet and in the review carries the play's number and every cue that's
on its sheet, and no filters, night or reviews. After the question mark it has at most 300
characters, which are only letters, digits, = and &. Opening one that has cues shows the sheet, adds
them to it, and says how many came, until you change to another play.

- **Opening a link replaces and deletes no cue.** Where a line has a different cue already, yours stays,
  and the sheet names that line for as long as it has a cue that differs from the link's. "Use the
  link's cues" replaces the cues of just the lines that are named.
- If its cues are cut short or can't be read, or were made for another play's number, none is taken
  and the sheet says that they're damaged. With no valid play number, they're ignored.
- The cues stay in the address bar, so it can be copied or reloaded. They leave it once one of those
  lines' cues is deleted, so that a reload doesn't bring that back, or when you press New script or
  choose from My plays.

**My plays.** The playbill offers it whenever some play has a cue, even one that the browser refused
to keep. It lists each such play by title, number and count of cues, lowest number first, and damaged
cues don't count. Choosing one opens it before the curtain, on the same night, with the desk untouched,
its sheet showing, and just its number in the address.

**The stage manager.** For a ring, she says to press its pin, or to mute others if all three filters
are on its note already. She also suggests easing its fader, unless that actor has the line that's
being said (or the next one, between lines) and either it's marked as a whisper, or 3 dB less (one
press of its key) would leave it too quiet. If the pin would take a filter that another ring needs,
she says only to ease the fader. But a line that can't be eased gets the filter all the same.
For a fader that's too low or too high for its line, she names the nearest level that will do.
She asks you to mute any open microphone that's carrying gossip, but says "We can all hear" only once
a finished word of that line has been overheard. While a line is still to come, she calls the standby
cue once its line is current or over. Only a ring, or gossip on an open microphone, comes first.

**The review.** It prints every line of the script, and any gossip that was overheard. 95% of the
script's words earns five stars, 85% four, 70% three, 50% two and 1% one. Six overheard words of
gossip are a scandal, which costs a star, in the review and in the kept best. The headline goes by
the stars that the words alone earn. Blanks in gossip are gray, since the legend doesn't count them.
A cue was early if it was fired while the line before was being said, late if its own line had begun,
and missed if it was never fired. Cues that were saved during that show are left out, and cues earn
and cost no stars.

**Taps.** Every button takes each tap once, however many fingers are down. A finger that strays more
than 15 pixels is swiping, and presses nothing. Nor does either finger of a pinch that zooms. During a
show, a finger on a button keeps a pinch from starting.

**A finger on a slider.** Touching a fader's cap or a filter's knob anywhere leaves it where it is, and
touching the bare track brings it there. It then follows the finger, whichever way the drag began. Go,
or a key, sets a held fader too. That lasts until the finger has moved 3 pixels up or down, when the
cap goes back to it.

**High contrast.** Under forced colors, the desk and the paper are drawn in the theme's own colors,
with red for what rings or distorts. A star that's earned is solid, and the others are hollow. Each
cause of a blank has its own pattern, and blanks in gossip are hollow. The stage keeps its colors.

**Short windows.** One that's wider than it's tall, and under 500 pixels tall, says to turn the phone
upright or make the window taller, on every screen but the review. That blocks and pauses nothing.

**Double clicks.** For half a second after a click changes the screen, another on the same spot does
nothing, so it can't land on a fader that has appeared there. Pause keeps its place during a pause.

## Limits

- **Filters don't count against a voice.** All three on one voice can play a line 4 dB under its
  judged level, and a word 8 dB, so the paper can print a word that was hard to hear.
- **Resting rings do count against a word,** though they aren't played. So speech at −7, which is
  exactly 6 dB over a quiet hall, is lost.
- **A link is a copy.** A cue that you change afterward needs a new link, and the other browser keeps
  its old cue until "Use the link's cues" is pressed there.
- **A browser won't start the sound for a tap that's made while another finger is scrolling.** If
  that's the page's first tap and it raises the curtain, the show is silent until you pause and carry on.
- **The address bar isn't kept up to date,** except as Links and My plays say above. It doesn't follow
  a save or New script, so send the sheet's own link.
- **Back can open a link again,** and so bring back one of its cues that you've since deleted.
- **A link that has lost all its cues says nothing.** With no `&q` left, it just opens its play.
- **At 320 pixels wide the faders can shift** during a show, as the labels above them wrap.
- **The letter keys need Latin letters.** They go by their letters, so their columns only line up on
  QWERTY.

## What's proved

`stet prove --thorough` proves these for every input on which the code returns. They're about the
rules, the mix and the limiter. That the page gives those the right desk, cues and show, and then
draws and keeps what they say, is only tested.

**Feedback**

- A microphone makes a loop just when it's neither muted nor at the bottom of its fader. The loop's
  gain is the fader, plus the air's gain from the nearest loudspeaker, plus the cost of the open
  microphones, less each filter's cut at its note. The figures for the distance, the air, that cost
  and the note are only tested.
- A ring grows in a tick when its loop's gain exceeds one, until it's at its loudest, and in no other
  tick. In every other tick it falls, until it's at rest.
- Opening another microphone, however low, raises the gain of every loop that was already open.
  No filter makes a gain higher than it is with all of them off.
- The fader position at which the red zone is said to start is exactly where the gain would exceed
  one. At any position below that, a ring dies away.
- A microphone is marked as ringing just if its gain exceeds one.

**Hearing**

- The hall holds all six rings, any disturbance, and the voice of each actor who's saying a word,
  gossip included, as it's really delivered and through that actor's channel. A voice follows its
  fader up to 62 dB, and distorts just if it's pushed past that. If two disturbances overlapped, or
  two of one actor's lines, only the first would count.
- Each of those sounds counts once, for a word or against it. At no moment is a voice clear unless
  it's over 5 dB above each other sound, so two voices never are.
- A show starts with nothing heard. From then on, what a word is judged by is the sum of the hall's
  sounds in just that word's ticks, and nothing else in the script changes.
- The figure that the meter is given for a lost word is never over 5.9 dB.

**The review,** of any show, however its desk was worked

- It has every line, with each word in its place if it had four times the energy of the hall's other
  sounds while it was said, and a blank of its length if it didn't.
- A blank is "too quiet" exactly if the word would have been lost with no gossip, feedback or
  distortion, so a word that's covered by the baby is too quiet. Otherwise it names the loudest of
  those three, but feedback only if a ring was above its resting level during the word.
- No word is printed whose microphone was closed all through it. If no loop's gain ever exceeded
  one, there's no time spent howling, and no word is "under feedback".
- A scene lists its own lines once each and in order, with just the gossip of which a word was
  overheard. That the four scenes, one after another, make up the play is only tested.
- The counts of the script's words, of those that were heard and of overheard gossip are those of the
  printed words, and the stars follow from them as the rule says.
- The headline is the one for the stars that the words alone earn, whatever gossip was overheard.
  Which sentence goes with which stars is only tested.

**The sound**

- The synthesizer is asked to play just the voices, rings and noise that are in the hall, each at the
  level that it's judged at. That it then plays them so is only tested.
- Every sample that it puts out is under half of full scale, whatever it's asked to play. Samples up
  to 0.35 pass the limiter unchanged. The cap is on the signal, so how loud that is in the room still
  depends on your device's volume. The compiler lets no file but audio/output.stet use Web Audio,
  lets no view load a file, as an `<audio>` or a `<video>` would, and refuses `Audio()`.

**The stage manager and the pins.** Two things that she relies on are only tested: spotting who's
gossiping, and finding the line that's being said or is next.

- The filter that's chosen for a ringing pin deepens the cut at its note, unless all three are there
  already, and it's one that's off if any is. Whenever her advice is to press a pin, putting that
  filter on its note lowers that microphone's loop gain.
- A pin that she names never takes another loop's gain over one, or further over. The exception is
  the actor whose line is being said or is next, when she doesn't suggest easing their fader.
- While a line is still to come, her advice is about a ring whenever some loop's gain exceeds one.
  She never says that a microphone is ringing unless its own does.
- If she suggests easing a fader, easing it by up to 3 dB doesn't make her say, at that moment, to
  push it back up.
- If she says that we can all hear some gossip, the review of that show has a word of that line,
  however the desk is worked from then on.
- The places that are chosen for the pins' heads are at least 22 pixels apart, and on the chart if
  it's wide enough for them all.
- The pin that's chosen for B is the ringing one with the highest loop gain, and the lowest number on
  a tie. One is chosen whenever any rings.
- While a line is still to come, she calls a cue just when it's on standby, its line is current or
  over, and there's no ring and no gossip on an open microphone. Go then fires that cue.

**Cues.** Three things that these rely on are only tested: that the script's 24 lines are in order, that
cues are kept in the browser and found there again, and that each show starts afresh from the sheet.

- On standby is the first cue that's neither fired nor passed, and a fresh show has none fired.
- Go is enabled just when a cue is on standby, the line before that cue's has begun, and the last line
  hasn't ended. Cue 1 waits for no line.
- Go puts the faders and switches where that cue has them, and marks it as fired. It changes no
  filter, no cue, and nothing in the show. When it's disabled it does nothing.
- While Go is enabled, the warning names exactly the microphones whose loop gain would be over one
  just after it, in desk order. Otherwise it names none.
- Saving during a show gives that show a new cue for the current line, changes no other, and counts
  it as fired. It's refused just when the last line has ended.
- A fired cue is late if its line had begun, early if the line before hadn't ended, and otherwise on
  time. One that's never fired is missed, and one that was saved during the show isn't judged.
- The text that a cue is saved as reads back as that cue.
- The compiler lets only the code for the keys and the Go bar fire a cue. It lets only that code, the
  sheet and the opening of a link write to the saved cues, and only the code for taps click a button.
  That the keys and buttons do nothing until they're pressed is only tested.

**Links.** A link carries its cues as a piece of text. Putting that into the address, finding it there,
and passing its cues on to be saved are only tested.

- Any sheet's text reads back as just that sheet: each cue's line, and all six faders and switches.
  It has only letters and digits, and keeps the part after the question mark within 300 characters.
- That text is refused if it's cut short anywhere, or if any one character is wrong. Other damage,
  and a wrong play number, are left to a 32-bit checksum, and are only tested.
- Reading any text at all comes to an end, without a panic.
- Opening a link adds a cue only to its own line, and only if no saved cue was found there. The rest
  of "opening a link replaces and deletes no cue" is only tested: that your saved cues are all found,
  and that nothing else touches them. So is that every empty line gets the link's cue.
- The lines that are found to clash are just those where the sheet and the link have different cues.
  Those that are later found to clash still are just the ones among them that still differ.
- "Use the link's cues" deletes no cue, and saves only the link's cue for each line that it's given.
  That it's given just the lines that the sheet names, and saves them all, is only tested.

## What's only tested

`stet test --thorough --scripts` runs these, and needs Chromium.

- The figures behind those proofs: the air's gain and the note at every distance in the hall, the
  cost of each number of microphones, and the energy of each level. Where an actor stands, how far
  that is from a loudspeaker, how fast a ring moves and how loud distortion is are tried by example.
- That each actor's lines, gossip and distortion, each noise, and a ring as it grows and dies are
  played within 2 dB of how they're judged, with the filters off. For voices and noises that's an
  average over a line or two seconds, and a single word can be further out.
- That the sound fades if the page stops responding.
- That output.stet connects only the synthesizer to the speakers. test/real_sound.mjs plays the built
  page, and listens for a lost line, a heard one, a howl's pitch, the cap, and a silent pause.
- That no screen has an `<audio>`, a `<video>` or an `<iframe>` at all, even one that loads nothing. A
  test searches the source of every module, and index.html, for them.
- That the scripts are in order and fair. In those that are tried, nobody says two things at once,
  every line ends before the show does, a perfect operator gets every word across with no howl, and
  leaving all the faders at one setting doesn't come close.
- Which filter a press takes when it has a choice, and that the page then moves that filter.
- That no pin's head is drawn over another, in windows from 320 to 1920 pixels wide. Two can still
  overlap for a tenth of a second, as they slide past each other.
- The stage manager's words, with the notes and levels that she names. That following her twice a
  second from an untouched desk earns at least four stars, whether you prefer pins, easing faders by
  3 dB, or both. That's tried with no cues, in plays 1 to 200 and in others that are drawn at random.
- That she says "We can all hear" whenever she warns of gossip that has been overheard.
- That her advice never goes in a circle, from desks and moments that are drawn at random.
- That a show which is run by cues has the same sounds in every tick, and the same words heard, as
  one in which the same moves are made by hand. That's tried with sheets and presses that are drawn
  at random, against a plain model of the rules.
- That cues outlast a reload, another tab's saves, a browser that refuses them and damage to other
  cues, and which play an address with no number opens.
- That a link which is made in one browser brings its cues to another, and what the link and the
  sheet then say. That garbled addresses still open a play, that a reload undoes no save or deletion,
  and that the sheet's link and the faders are in sight together at 390 by 844 and 1280 by 800.
- That the sheet names just the lines that clashed and still differ, as two tabs save and delete.
- That My plays lists just the plays that have cues, and that each can be opened by finger or keyboard.
  That's tried with saves, deletions, links and changes of play that are drawn at random, in two tabs.
- That the sheet gives away no surprises, that a held key fires once, and that Go and the faders are
  in sight together at 390 by 844 and 1280 by 800.
- That a tap does just what a click does while other fingers rest, come, go, wander or scroll, and
  that a swipe or a pinch presses nothing. The touch screen is Chromium's emulated one.
- That each fader and filter stays put when its handle is touched and then follows the finger, with
  touches and drags that are drawn at random.
- That a double click on a button that changes the screen does just what one click does.
- That the stars, each blank and its cause, and the drawings on the desk can be seen under forced
  colors. test/forced_colors.mjs reads the pixels of play 116's rehearsal, in Chromium's emulated dark
  and light themes.
- Which windows are told to turn, and that the sentence stays in sight as they scroll.
- The counts for each actor, each cause and the cues, the critic's remarks, and what the page draws.

The ranges of faders, levels and notes, and sums that could overflow, are checked at run time where
they aren't proved.

Nobody has judged the sound by ear. It has only been measured.

## The code

| In site/src | |
|-|-|
| rules/ | The desk, feedback, hearing, the show and the review, with their claims. Saved cues are in cue_sheet.stet, cue_run.stet and cue_link.stet, while cues.stet is what the desk tells its operator |
| play/ | The cast, the story, and the playwright that turns a number into a script |
| audio/ | The synthesizer and its cap. Only output.stet touches the browser |
| booth.stet, keys.stet, records.stet, cue_store.stet | The page's state |
| stage/, views/ | The picture of the stage, and the rest of the page |

Of Stet's own parts, the page uses the look, icons, the dialog, shortcuts, and extra/data_table for
the cue sheet. It leaves the shortcuts' help sheet, which would list 25 keys in a column, for a grid
that's laid out like the keyboard. The review's six bars aren't a data table, since they're a chart
with nothing to sort or filter. My plays is a list of buttons in a dialog. It isn't a data table, since
each row is one choice in a fixed order, nor a menu, since it can be long on a phone. The faders are
the browser's own sliders, under a drawing, and views/slider.stet follows the fingers on them.
