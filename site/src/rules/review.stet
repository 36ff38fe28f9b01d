// The review of a finished show, which prints the script as the audience heard it.
import ../play/cast { Actor }
import ../play/lines { Line, Word, ticks_per_second }
import ../play/script { LineNumber, Night }
import ../play/story { Setting }
import ./feedback { resting_ring }
import ./hearing { Cause, Delivery }
import ./show { Show, during }

// A blank keeps only the length of its word, so no view can give the word away.
pub type Printed = word(Text) | blank(letters: Int, cause: Cause)

pub data PrintedLine {
  number: LineNumber? = none,
  actor: Actor,
  delivery: Delivery,
  setting: Setting,
  is_gossip: Bool,
  words: List<Printed>,
}

pub data Review { title: Text, night: Night, lines: List<PrintedLine>, howl_ticks: Int }

// This many overheard words of gossip are a scandal, which costs a star.
pub const scandal_words = 6

fn print_word(word: Word) -> Printed {
  if word.reception.is_heard() { return :word(word.text) }
  :blank(word.text.char_count(), word.reception.cause())
}

fn print_line(line: Line, number: LineNumber?, setting: Setting) -> PrintedLine {
  claim is_faithful(line, result) and result.setting == setting

  words = line.words.map(print_word)
  PrintedLine {
    number,
    actor: line.actor,
    delivery: line.delivery,
    setting,
    is_gossip: line.is_gossip,
    words,
  }
}

// Each word is in its place if it stood 6 dB above the other sounds. If it didn't, it's a blank
// that gives its own cause.
spec fn is_faithful(line: Line, printed: PrintedLine) -> Bool {
  printed.actor == line.actor
    and printed.delivery == line.delivery
    and printed.is_gossip == line.is_gossip
    and printed.words.size == line.words.size
    and every i, word in line.words {
      sounds = word.reception
      rest = sounds.noise + sounds.gossip + sounds.rings + sounds.distortion
      if sounds.voice > 0 and sounds.voice >= 4 * rest {
        printed.words[i] == :word(word.text)
      } else {
        printed.words[i] is :blank(letters, why)
          and letters == word.text.char_count()
          and why == sounds.cause()
      }
    }
}

pub fn Review.new(show: Show) -> Review {
  claim result.lines.size == show.script.lines.size
  claim every i, line in show.script.lines { is_faithful(line, result.lines[i]) }
  claim every i, line in show.script.lines {
    result.lines[i].setting == show.script.setting_at(line.start)
  }

  claim result.howl_ticks == show.howl_ticks

  play = show.script
  printed =
    play.lines.map(line => print_line(line, play.number_of(line), play.setting_at(line.start)))
  Review { title: play.title, night: play.night, lines: printed, howl_ticks: show.howl_ticks }
}

// This follows any word from the hall to the paper, in any show, however its desk was worked.
pub proof fn paper_follows_the_hall(show: Show, written: Review, line_at: Size, word_at: Size) {
  require written == Review(show)
  require line_at < show.script.lines.size, word_at < show.script.lines[line_at].words.size

  spec line = show.script.lines[line_at]
  spec word = line.words[word_at]
  spec printed = written.lines[line_at].words[word_at]
  spec halls = during(word, show.halls)
  spec voice = halls.sum(hall => hall.reception_of(line.actor).voice)
  spec gossip = halls.sum(hall => hall.reception_of(line.actor).gossip)
  spec rings = halls.sum(hall => hall.reception_of(line.actor).rings)
  spec distortion = halls.sum(hall => hall.reception_of(line.actor).distortion)
  spec rest = halls.sum(hall => hall.reception_of(line.actor).noise) + gossip + rings + distortion
  spec has_rung = any hall in halls {
    any ring in hall.rings { ring > resting_ring }
  }

  // It's printed if it had four times the energy of the rest, and is a blank if it didn't.
  claim if voice > 0 and voice >= 4 * rest {
    printed == :word(word.text)
  } else {
    printed is :blank(_, _)
  }

  // A blank is "too quiet" just if the word would have been lost even undisturbed.
  claim if printed is :blank(_, why) {
    (why == :too_quiet) == hearing.is_lost_anyway(halls, line.actor)
  }

  // Otherwise the loudest sound is blamed, but feedback only if something rang during the word.
  claim match printed {
    :blank(_, :feedback) => has_rung and rings >= max(gossip, distortion)
    :blank(_, :gossip) => gossip >= distortion and (gossip >= rings or not has_rung)
    :blank(_, :distortion) => distortion >= gossip and (distortion >= rings or not has_rung)
    else => true
  }

  prove word.reception.has_rung == has_rung
  hearing.too_quiet_if_lost_anyway(word.reception, halls, line.actor)
  if every hall in halls {
    every ring in hall.rings { ring <= resting_ring }
  } {
    hearing.no_ring_no_blame(word.reception, halls, line.actor)
  }
}

// What's said while a microphone is closed never gets into the paper, so muting keeps gossip
// private.
pub proof fn muted_stays_private(show: Show, written: Review, line_at: Size, word_at: Size) {
  require written == Review(show)
  require line_at < show.script.lines.size, word_at < show.script.lines[line_at].words.size

  spec line = show.script.lines[line_at]
  spec word = line.words[word_at]
  spec is_muted = every desk in during(word, show.desks) { not desk.channel(line.actor).is_open() }
  claim if is_muted { written.lines[line_at].words[word_at] is :blank(_, _) }

  if is_muted {
    hearing.faint_word_is_lost(word.reception, during(word, show.halls), line.actor)
  }
}

// Someone who never lets a loop's gain exceed one is never told that there was feedback.
pub proof fn careful_mix_is_never_blamed(
  show: Show,
  written: Review,
  line_at: Size,
  word_at: Size,
) {
  require written == Review(show), not show.has_exceeded_one
  require line_at < show.script.lines.size, word_at < show.script.lines[line_at].words.size

  claim written.howl_ticks == 0
    and written.lines[line_at].words[word_at] is not :blank(_, :feedback)
}

pub fn PrintedLine.heard_count(self) -> Size { @words.count(word => word is :word(_)) }

// What's printed under a scene's heading. Gossip isn't in the script, so it only appears if some of
// it was overheard.
pub fn Review.scene(self, setting: Setting) -> List<PrintedLine> {
  claim every line in @lines {
    if line.setting == setting and not line.is_gossip { result.has(line) }
  }

  // The scene's lines keep their order, and none is repeated or added.
  claim result == @lines.filter(line => line.setting == setting and belongs_in_paper(line))

  // Gossip that nobody overheard isn't even printed as blanks.
  claim every line in result {
    not line.is_gossip or any word in line.words { word is :word(_) }
  }

  @lines.filter(line => line.setting == setting and (not line.is_gossip or line.heard_count() > 0))
}

spec fn belongs_in_paper(line: PrintedLine) -> Bool {
  not line.is_gossip or line.words.any(word => word is :word(_))
}

pub data Count { heard: Int, total: Int }

// This rounds down, so that 100% means every word.
pub fn Count.percent(self) -> Int {
  claim if 0 <= @heard and 0 < @total { result * @total <= 100 * @heard < (result + 1) * @total }

  if @total == 0 { 0 } else { @heard * 100 / @total }
}

// How many of the percentages that each earn a star have been reached.
pub spec fn Count.shares_reached(self) -> Stars {
  [1, 50, 70, 85, 95].count(share => @total > 0 and 100 * @heard >= share * @total)
}

fn count_of(printed: [PrintedLine]) -> Count {
  claim 0 <= result.heard <= result.total

  Count {
    heard: printed.sum(line => Int(line.heard_count())),
    total: printed.sum(line => Int(line.words.size)),
  }
}

pub fn Review.dialogue(self) -> Count {
  claim result.heard == words_printed(@lines.filter(line => not line.is_gossip))
  claim result.total == @lines.filter(line => not line.is_gossip).sum(line => Int(line.words.size))

  count_of(@lines.filter(line => not line.is_gossip))
}

spec fn words_printed(printed: [PrintedLine]) -> Int {
  printed.sum(line => Int(line.words.count(word => word is :word(_))))
}

pub fn Review.part(self, actor: Actor) -> Count {
  count_of(@lines.filter(line => not line.is_gossip and line.actor == actor))
}

pub fn Review.overheard(self) -> Int {
  claim result == words_printed(@lines.filter(line => line.is_gossip))

  count_of(@lines.filter(line => line.is_gossip)).heard
}

pub fn Review.lost_to(self, cause: Cause) -> Int {
  @lines
    .filter(line => not line.is_gossip)
    .sum(line => Int(line.words.count(word => word is :blank(_, why) and why == cause)))
}

pub fn Review.howl_seconds(self) -> F64 { F64(@howl_ticks) / F64(ticks_per_second) }

pub type Stars = Int where 0 <= it <= 5

table stars_for(percent: Int) -> Stars {
  95..=100 => 5
  85..=94  => 4
  70..=84  => 3
  50..=69  => 2
  1..=49   => 1
  else     => 0
}

pub fn Review.is_scandal(self) -> Bool { @overheard() >= scandal_words }

// The stars that the script's words earn, before any scandal.
pub fn Review.stars_for_words(self) -> Stars {
  claim result == @dialogue().shares_reached()

  count = @dialogue()
  percent = count.percent()
  prove every share in [1, 50, 70, 85, 95] {
    (percent >= share) == (count.total > 0 and 100 * count.heard >= share * count.total)
  }

  stars_for(percent)
}

pub fn Review.stars(self) -> Stars {
  // There's a star for each share of the words that's reached, less one for a scandal.
  spec reached = @dialogue().shares_reached()
  claim result == if @overheard() >= 6 and reached > 0 { reached - 1 } else { reached }

  earned = @stars_for_words()
  if @is_scandal() { max(earned - 1, 0) } else { earned }
}
