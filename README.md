# Sound for the School Play

This page is a game about mixing live sound. You're on the desk for Class 4's play. Six children
babble their way through a generated script, wander up to the loudspeakers, whisper, shout, and
gossip in the wings with their microphones on. Two minutes later the school paper prints the script,
with every word that nobody heard blanked out. The page synthesizes all of its own sound.

It's written in Stet, whose pages are experimental, and it has been tried only in Chromium.

## Mix a first show

Run this in the project's folder. It needs Node 22.15 or later.

    stet run --watch

1. Open http://127.0.0.1:8080/?play=116, which is "The Enormous Sausage of Snoring". The dress
   rehearsal is already chosen. Start with your volume low, since a show can squeal.
2. Press A, S, D, F, G and H. Each pulls one fader down to −3, where a shout doesn't distort.
3. Press Z, then End, and then the left arrow twice. That puts a filter on A♯6, where the Queen
   would ring when she strays.
4. Press C, and then the left arrow twice. That puts another on E6.
5. Click "Raise the curtain", and leave the desk alone for two minutes.

The paper's headline is "Parents Get the Gist". It gives two stars, and prints these figures:

    77%      128 of 166 words heard
    0.0 s    Time spent howling
    19       Gossip words overheard

Nothing howled, but the whispers were too quiet, and the gossip cost a star. To do better, click
"Try it again" and work the desk during the show, as the stage manager tells you to.

To put the page on a site, `stet release` writes it to site/dist. Browsers allow the sound only over
https or from the same machine, and without it you can mix by sight.

## The controls

- Push a **fader** up for a whisper, and pull it down for a shout. Stay out of its red part.
- Use the **switches** to mute whoever isn't needed.
- Each open microphone is a pin on the chart, at the note that it would ring at. Press its head or
  its stem, and one of the three **filters** cuts that note.
- Save the desk as a line's **cue**, on the cue sheet or during a show, and Go brings it back. The
  link on the sheet or in the review takes your cues to another browser, and My plays takes you back
  to a play that has some.
- The **keys** 1 to 6 mute, Q to Y raise, and A to H lower. Z, X and C switch a filter for the arrows
  to tune. P pauses, V is Go, M saves a cue, and B presses the pin of the worst ring.

## The rules, and how each is checked

Each rule is listed once, under the way that it's checked. The first four sections are the rules
that SPEC.md says must hold.

`stet prove --thorough` checks a proved rule for every input on which the code returns. The proofs
are about the rules, the mix and the limiter. That the page gives those the right desk, cues and
show, and then draws and keeps what they say, is only tested. `stet test --thorough --scripts` runs
the tests, and needs Chromium. The ranges of faders, levels and notes, and sums that could overflow,
are checked at run time where they aren't proved.

### Feedback grows only when the gain around a loop exceeds one

These are proved:

- A ring grows in each tick in which its loop's gain exceeds one, which is 0 dB, until it's at its
  loudest. In every other tick it falls, until it's at rest. Its microphone is marked as ringing
  just while that gain exceeds one.
- A microphone makes a loop just when it's neither muted nor at the bottom of its fader. The loop's
  gain is the fader, plus the air's gain from the nearest loudspeaker, plus the cost of the open
  microphones, less each filter's cut at its note.
- Opening another microphone, however low, raises the gain of every loop that was already open. No
  filter makes a gain higher than it is with all of them off.
- The position that's given for the start of a fader's red part is exactly where the gain would
  exceed one.

These are only tested:

- The air's gain is 0 dB at one meter, and 6 dB less for each doubling of the distance. Each
  doubling of the open microphones costs 3 dB. A loop rings at the note nearest to the one whose
  four waves fit its distance, from C4 to C7. Every distance in the hall and every number of
  microphones is tried, but where an actor stands and how far that is are tried only by example.
- A ring is a tone and not a real delay loop. It builds more slowly than one, so that you can react.
  At exactly 0 dB it falls by 5 dB a second, as it does at −0.1 dB.

### The real output stays under a safe cap

These are proved:

- Every sample that the synthesizer puts out is under half of full scale, whatever it's asked to
  play. Samples up to 0.35 pass the limiter unchanged.
- The compiler lets no file but audio/output.stet use Web Audio. It lets no view load a file, as an
  `<audio>` or a `<video>` would, and it refuses `Audio()`.

These are only tested:

- Only the synthesizer is connected to the speakers. test/real_sound.mjs plays the built page, and
  listens for a lost line, a heard one, a howl's pitch, the cap, and a silent pause.
- No screen has an `<audio>`, a `<video>` or an `<iframe>` at all. A test searches the source of
  every module, and index.html, for them.
- The sound fades if the page stops responding.

### A word is heard or lost by its level above the other sounds

These are proved:

- A word is heard just if, over its whole length, it has four times the energy (6 dB) of all the
  other sounds together: the hall, other voices, rings and distortion. So at no moment is a voice
  clear unless it's over 5 dB above each other sound, and two voices never are.
- Each sound counts once, for a word or against it, and only in that word's own ticks. A show starts
  with nothing heard, and nothing else in its script changes.
- The hall holds all six rings, any disturbance, and the voice of each actor who's saying a word,
  gossip included, as it's really delivered and through that actor's channel. If two disturbances
  overlapped, or two of one actor's lines, only the first would count.
- A voice follows its fader up to 62 dB, and distorts just if it's pushed past that.
- The synthesizer is asked to play just the voices, rings and noise that are in the hall, each at
  the level that it's judged at.
- The figure that the prompt book is given for a lost word is never over 5.9 dB.

These are only tested:

- Each level is rounded down to a whole decibel before it's turned into energy. Every level's energy
  is tried, but the level of distortion only by example.
- With the filters off, each actor's lines, gossip and distortion, each noise, and a ring as it
  grows and dies are played within 2 dB of how they're judged. For voices and noises that's an
  average over a line or two seconds, and a single word can be further out.

### The review blanks exactly the lost words

These are proved of any show, however its desk was worked:

- The review has every line, with each heard word in its place and a blank of its length for each
  lost one. A scene lists its own lines once each and in order, with just the gossip of which a word
  was overheard.
- A blank is "too quiet" just if that voice, at that level, would have been lost in the same hall
  with nobody else talking, no distortion and nothing ringing. So a word that the baby covers is too
  quiet. Otherwise the loudest of gossip, feedback and distortion gets the blame, even if it was
  faint and only tipped the word. But feedback gets it only if some ring was above its resting level
  during the word.
- No word is printed whose microphone was closed all through it. If no loop's gain ever exceeded
  one, there's no time spent howling, and no word is "under feedback".
- The counts of the script's words, of those that were heard and of overheard gossip are those of
  the printed words.
- Getting 95% of the script's words across earns five stars, 85% four, 70% three, 50% two and 1%
  one. Six overheard words of gossip are a scandal, which costs a star, and nothing else earns or
  costs any. The headline goes by the stars that the words alone earn.

These are only tested:

- The four scenes, one after another, make up the play.
- Each number of stars has its own headline. The critic's remarks, and the counts for each actor,
  each cause and the cues, agree with the show.
- Blanks in gossip are gray, since the legend doesn't count them.
- Each night's best review is kept in the browser, with the stars that are left after any scandal.

### The scripts

These are only tested:

- A play's number always gives the same script, which has 24 lines in order. Nobody says two things
  at once, and every line ends before the show does.
- The scripts are fair. In those that are tried, a perfect operator gets every word across with no
  howl, and leaving all the faders at one setting doesn't come close.

### The pins

These are proved:

- The filter that's chosen for a ringing pin deepens the cut at its note, unless all three are there
  already. It's one that's off if any is, or else one from another note.
- The pin that's chosen for B is the ringing one with the highest loop gain, or the lowest number on
  a tie. One is chosen whenever any rings.
- Pins that are close together spread their heads sideways. The places that are chosen for the heads
  are at least 22 pixels apart, and on the chart if it's wide enough for them all.

These are only tested:

- Where that leaves a choice of filters, a press takes one beside its note, or else the one that's
  least needed. The page then puts that filter on the pin's note, and switches it on.
- No head is drawn over another, in windows from 320 to 1920 pixels wide. Two can still overlap for
  a tenth of a second, as they slide past each other.

### The stage manager

She speaks in the dress rehearsal. The *current* line, here and below, is the one that's being said,
or else the next, and gossip never counts. These are proved, though finding that line and spotting
who's gossiping are only tested:

- While a line is still to come, her advice is about a ring whenever some loop's gain exceeds one.
  She never says that a microphone is ringing unless its own does.
- Whenever she says to press a pin, putting the chosen filter on its note lowers its loop's gain.
  That never takes another loop's gain over one, or further over, unless the pin's actor has the
  current line and she doesn't suggest easing their fader.
- If she suggests easing a fader, easing it by up to 3 dB doesn't make her say, at that moment, to
  push it back up.
- If she says "We can all hear" some gossip, the review of that show has a word of that line,
  however the desk is worked from then on.
- While a line is still to come, she calls a cue just when it's on standby, its line is current or
  over, and there's no ring and no gossip on an open microphone. Go then fires that cue.

These are only tested:

- For a ring, she names its note and says to press its pin, or to mute others if all three filters
  are on that note already. She also suggests easing its fader, unless that actor has the current
  line and either it's marked as a whisper, or 3 dB less (one press of its key) would leave it too
  quiet. If the fader can be eased, and the pin would take a filter that another ring needs, she
  says only to ease it.
- For a fader that's too low or too high for its line, she names the nearest level that will do.
- She asks you to mute any open microphone that's carrying gossip. She says "We can all hear" just
  when a finished word of that line has been overheard.
- Her advice never goes in a circle, from desks and moments that are drawn at random.
- Following her twice a second from an untouched desk earns at least four stars, whether you prefer
  pins, easing faders by 3 dB, or both. That's tried with no cues, in plays 1 to 200 and in others
  that are drawn at random.

### Cues and Go

A cue holds all six faders and switches, and no filters. It has the number of its line, from 1 to 24.
These are proved, so long as the script's lines are in order:

- A fresh show has no cue fired. On standby is the first cue that's neither fired nor passed, and a
  cue is passed once a later cue's line is current or over.
- Go is enabled just when a cue is on standby, the line before that cue's has begun, and the last
  line hasn't ended. Cue 1 waits for no line.
- Go puts the faders and switches where that cue has them, and marks it as fired, whatever would
  then ring. It changes no filter, no cue, and nothing in the show. When it's disabled it does nothing.
- While Go is enabled, its warning names exactly the microphones that would be ringing just after
  it, in desk order. Otherwise it names none.
- Saving during a show gives that show a new cue for the current line, changes no other, and counts
  it as fired. It's refused just when the last line has ended.
- A fired cue is late if its line had begun, early if the line before hadn't ended, and otherwise on
  time. One that's never fired is missed, and one that was saved during the show isn't judged.
- The text that a cue is saved as reads back as that cue.
- The compiler lets only the code for the keys and the Go bar fire a cue. It lets only that code,
  the sheet and the opening of a link write to the saved cues, and only the code for taps click a
  button.

These are only tested:

- The keys and buttons do nothing until they're pressed, so no cue fires by itself, and a saved cue
  changes only when you replace or delete it. A held key fires once. Go turns red when it warns.
- Go does just what your hands could. A show that's run by cues has the same sounds in every tick,
  and the same words heard, as one with the same moves by hand. That's tried with sheets and presses
  that are drawn at random, against a plain model of the rules.
- A play's three nights share one sheet, which shows each line as it's written and gives away no
  surprises. Each show starts afresh from the sheet as it was when the curtain rose, so what's saved
  or deleted in another tab waits for the next show.
- Cues are kept in the browser, and outlast a reload and another tab's saves. A damaged one is
  ignored, and costs no other cue and no best review. If the browser refuses to keep a change, it
  lasts until you leave, and the sheet says so.

### Links

A link carries a play's number, and its cues as a piece of text. These are proved:

- Any sheet's text reads back as just that sheet. It has only letters and digits, and keeps the part
  after the question mark within 300 characters.
- That text is refused if it's cut short anywhere, or if any one character is wrong. Reading any
  text at all comes to an end, without a panic.
- Opening a link adds a cue only to its own line, and only if no saved cue was found there.
- The lines that are found to clash are just those where the sheet and the link have different cues.
  Those that are later found to clash still are just the ones among them that still differ.
- "Use the link's cues" deletes no cue, and saves only the link's cue for each line that it's given.

These are only tested:

- The link has every cue that's on the sheet, and no filters, night or reviews. Apart from letters
  and digits, it has only = and & after the question mark.
- Opening a link that has cues, in any browser, shows the sheet and gives each empty line the link's
  cue. Your own cues are all found, so none is replaced or deleted. The sheet says how many came,
  until you change to another play.
- The sheet names just the lines that still clash, and "Use the link's cues" replaces the cues of
  all those lines and no others. That's tried as two tabs save and delete at random.
- Other damage, and cues that were made for another play's number, are left to a 32-bit checksum.
  If the text is refused, no cue is taken, and the sheet says that they're damaged. With no valid
  play number, the cues are ignored.

### The address and My plays

These are only tested:

- An address such as `?play=7` opens that play. One with no play's number opens the play in which
  you last saved a cue or got some from a link, even if you've since deleted them. A garbled address
  still opens a play.
- The address bar changes at just three moments. It loses a link's cues once one of those lines'
  cues is deleted, so that a reload doesn't bring that back. It loses them when you press New
  script, though it keeps the old play's number. And choosing from My plays leaves just that play's
  number in it. So it can be copied or reloaded, and a reload undoes no save, but the link to send
  is the sheet's own.
- The playbill offers My plays whenever some play has a cue, even one that the browser refused to
  keep. It lists each such play by title, number and count of cues, lowest number first, and damaged
  cues don't count. That's tried with saves, deletions, links and changes of play that are drawn at
  random, in two tabs.
- Choosing a play, by finger or keyboard, opens it before the curtain and on the same night, with
  the desk untouched and its sheet showing.

### Fingers and screens

These are only tested, with Chromium's emulated touch screen and themes:

- Every button takes each tap once, just as it would a click, while other fingers rest, come, go,
  wander or scroll. A finger that strays more than 15 pixels is swiping, and presses nothing. Nor
  does either finger of a pinch that zooms. During a show, a finger on a button keeps a pinch from
  starting.
- Touching a fader's cap or a filter's knob anywhere leaves it where it is, and touching the bare
  track brings it there. It then follows the finger, whichever way the drag began. That's tried with
  touches and drags that are drawn at random. Go, or a key, sets a held fader too, until the finger
  has moved 3 pixels up or down and the cap goes back to it.
- For half a second after a click changes the screen, another on the same spot does nothing. So a
  double click does just what one click does, and can't land on a fader that has appeared there.
  Pause keeps its place during a pause.
- The faders are in sight together with Go, and with the sheet's link, at 390 by 844 and at 1280 by 800.
- A window that's wider than it's tall, and under 500 pixels tall, says to turn the phone upright or
  make the window taller, on every screen but the review. The sentence stays in sight as the page
  scrolls, and blocks and pauses nothing.
- Under forced colors, the desk and the paper, but not the stage, are drawn in the theme's own
  colors, with red for what rings or distorts. A star that's earned is solid, and the others are
  hollow. Each cause of a blank has its own pattern, and blanks in gossip are hollow.
  test/forced_colors.mjs reads the pixels of play 116's rehearsal, in a dark and a light theme.

## Limits

- The cap is on the signal, so how loud that is in the room still depends on your device's volume.
- Nobody has judged the sound by ear. It has only been measured.
- Filters change how a voice sounds, but don't count against it. All three on one voice can play a
  line 4 dB under its judged level, and a word 8 dB, so the paper can print a word that was hard to
  hear.
- Rings at their faint resting level count against a word, by 0.2 dB in all, though they aren't
  played. So speech at −7, which is exactly 6 dB over a quiet hall, is lost.
- A link is a copy. A cue that you change afterward needs a new link, and the other browser keeps
  its old cue until "Use the link's cues" is pressed there.
- Back can open a link again, and so bring back one of its cues that you've since deleted.
- A link that has lost all its cues says nothing. With no `&q` left, it just opens its play.
- A browser won't start the sound for a tap that's made while another finger is scrolling. If that's
  the page's first tap and it raises the curtain, the show is silent until you pause and carry on.
- At 320 pixels wide the faders can shift during a show, as the labels above them wrap.
- The letter keys need Latin letters. They go by their letters, so their columns only line up on
  QWERTY.

## The code

| In site/src | What it holds |
|-|-|
| app.stet | The page's layout, and the claims on who may fire or write a cue |
| booth.stet | The show and the desk |
| saved_cues.stet, opened_link.stet, cued_plays.stet | The open play's sheet, the link that brought cues, and what My plays lists |
| screen.stet | Which of the sheet, My plays and the help are open |
| transitions.stet | Raising the curtain, changing the play, and other moves that touch several of those |
| address.stet | Reading and writing the address |
| cue_store.stet, records.stet | The cues and the best reviews, as the browser keeps them |
| keys.stet | The keyboard |
| rules/ | The desk, feedback, hearing, the show, the review and the stage manager's advice, with their claims |
| rules/strips.stet, pins.stet, progress.stet | Each strip's duty and risk, what a press on the chart does, and how the words are faring |
| rules/cue_sheet.stet, cue_run.stet, cue_link.stet | A play's cues, one show's use of them, and their text in a link |
| play/ | The cast, the story, the critic, and the playwright that turns a number into a script |
| audio/ | The synthesizer and its cap. Only output.stet touches the browser |
| stage/, views/ | The picture of the stage, and the rest of the page |

A file's tests are in the .tests file beside it. The helpers that they share are in
views/steps.tests, cueing.tests and touching.tests, rules/operators.tests and audio/measures.tests.
Spec functions, slow models and the plain figures in claims and tests look like copies of the code
that they check. Keep them apart from it, so that one slip can't change both.

Of Stet's own parts, the page uses the look, icons, the dialog, shortcuts, and extra/data_table for
the cue sheet. It leaves the shortcuts' help sheet, which would list 25 keys in a column, for a grid
that's laid out like the keyboard. The review's six bars aren't a data table, since they're a chart
with nothing to sort or filter. My plays is a list of buttons in a dialog. It isn't a data table, since
each row is one choice in a fixed order, nor a menu, since it can be long on a phone. The faders are
the browser's own sliders, under a drawing, and views/slider.stet follows the fingers on them.
