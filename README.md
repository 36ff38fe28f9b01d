# Sound for the School Play

You're on sound for Class 4's play. Six children babble their way through a generated script,
wander up to the loudspeakers, whisper, shout, and gossip in the wings with their microphones on.
Two minutes later the school paper prints the script, with every word that nobody heard blanked
out. The page synthesizes all of its own sound.

It's written in Stet, whose pages are experimental. It has been tried only in Chromium.

    stet run --watch    # serves it at http://127.0.0.1:8080, and needs Node 22.15 or later
    stet release        # writes the site to site/dist

Browsers allow the sound only over https or from the same machine. Without it, you can mix by sight.

## How to play

Start with the dress rehearsal, where the stage manager tells you what to do next.

- **Faders.** Push up for a whisper, and pull down for a shout. The red part of a fader is where
  that microphone will ring.
- **Switches.** Mute whoever isn't needed. That gives the others more margin, and keeps the gossip
  private.
- **Filters.** Each open microphone is a pin on the chart, at the note that it would ring at. Press
  a pin, and one of the three filters cuts that note. Pressing a ringing pin again adds another
  filter: one that's off, or else one from another note.
- **Keys.** 1 to 6 mute, Q to Y raise, A to H lower, Z, X and C switch a filter for the arrows to
  tune, and P pauses.

An address such as `?play=7` always gives the same script. Each night's best review is kept in the
browser.

## The rules

**Feedback.** A loop's gain is the fader, less 6 dB for each doubling of the distance from the
nearest loudspeaker (0 dB at one meter), plus 3 dB for each doubling of the open microphones, less the
filters. It rings at the note nearest to the one whose four waves fit that distance, from C4 to C7.
A ring is a tone that's played at the modeled level. It isn't a real delay loop, and it builds more
slowly than one, so that you can react.

**Hearing.** A word is heard if, over its whole length, it has four times the energy (6 dB) of all
the other sounds together: the hall, other voices, rings and distortion. Filters change how the
voices sound, but don't count against them.

**Why a word was lost.** It's "too quiet" if that voice, at that level, would have been lost in the
same hall with nobody else talking, no distortion and nothing ringing. Otherwise the loudest of
gossip, feedback and distortion gets the blame. But it's never "under feedback" unless some ring was
above its faint resting level during the word.

**The stage manager.** For a ring, she says to press its pin, or to mute others if all three filters
are on its note already. She also suggests easing its fader, unless that actor has the line that's
being said (or the next one, between lines) and it's marked as a whisper.

**The review.** It prints every line of the script, and any gossip that was overheard. 95% of the
script's words earns five stars, 85% four, 70% three, 50% two and 1% one. Six overheard words of
gossip cost a star.

## What's proved

`stet prove --thorough` proves these for every input.

- A ring grows only in a tick when its loop's modeled gain exceeds one, and a howl falls in every
  tick that its microphone is closed.
- Opening another microphone, however low, raises the gain of every loop that was already open.
  No filter makes a gain higher than it is with all of them off.
- The fader position at which the red zone is said to start is exactly where the gain would exceed
  one.
- The filter that's chosen for a ringing pin deepens the cut at its note, unless all three are there
  already, and it's one that's off if any is. Whenever the stage manager's advice is to press a pin,
  putting that filter on its note lowers that microphone's loop gain.
- Every sample that the synthesizer puts out is under half of full scale, whatever it's asked to
  play. Samples up to 0.35 pass the limiter unchanged. The cap is on the signal, so how loud that
  is in the room still depends on your device's volume.
- Each tick adds the hall's sounds to just the words that are being spoken. At no moment do two
  voices both stand clear of the rest, and nor does a voice whose microphone is closed.
- The review has every line, with each word in its place if it had four times the energy of the
  other sounds, and a blank with that word's reason if it didn't.
- Given the hall's sounds in each tick of a word, it isn't blamed on feedback if no ring was above
  its resting level, and it's "too quiet" exactly if it would have been lost undisturbed.
- The figure that the meter is given for a lost word is never over 5.9 dB.

## What's only tested

`stet test --thorough --scripts` runs these, and needs Chromium.

- The models behind those proofs: that the loop gain is the textbook's, that the note follows the
  distance, and that the right voices and noises are in the hall, at the right energies.
- That voices, rings and noises are really played within 2 dB of their modeled levels, and that the
  sound fades if the page stops responding.
- That the synthesizer is all that's connected to the speakers. test/real_sound.mjs plays the built
  page and listens for a howl's pitch, the cap, and silence during a pause.
- That the scripts are fair. In those that are tried, a perfect operator gets every word across
  with no howl, and leaving all the faders at one setting doesn't come close.
- Which filter a press takes when it has a choice, and that the page then moves that filter.
- The stage manager's words, including when she suggests easing a fader, and that following her
  earns at least four stars in the 22 plays that are tried.
- The stars, the counts, the choice among gossip, feedback and distortion as a blank's reason, and
  what the page draws.

Nobody has judged the sound by ear. It has only been measured.

## The code

| In site/src | |
|-|-|
| rules/ | The desk, feedback, hearing, the show and the review, with their claims |
| play/ | The cast, the story, and the playwright that turns a number into a script |
| audio/ | The synthesizer and its cap. Only output.stet touches the browser |
| booth.stet, keys.stet, records.stet | The page's state |
| stage/, views/ | The picture of the stage, and the rest of the page |

Of Stet's own parts, the page uses the look, icons, the dialog and shortcuts. It leaves the
shortcuts' help sheet, which would list 22 keys in a column, for a grid that's laid out like the
keyboard. It leaves extra/data_table, since the review's six bars are a chart with nothing to sort
or filter. The faders are the browser's own sliders, under a drawing.
