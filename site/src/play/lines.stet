// A line of the play, with each word timed. Time is counted in ticks from the curtain's rise.
import ../rules/hearing { Delivery, Reception }
import ./cast { Actor }
import ./syllables { Syllable, syllables_of }

pub const ticks_per_second = 50
pub const syllable_ticks = 11

// A word sounds from `start` up to just before `end`. Its reception builds up as it's spoken.
pub data Word {
  text: Text,
  syllables: List<Syllable>,
  start: Int,
  end: Int,
  reception: Reception = Reception {},
}

// `direction` is what the script asks for, and `delivery` is what the actor does on the night.
pub data Line {
  actor: Actor,
  direction: Delivery,
  delivery: Delivery,
  is_gossip: Bool = false,
  start: Int,
  end: Int,
  words: List<Word>,
}

pub fn Word.is_sounding(self, tick: Int) -> Bool { @start <= tick < @end }

pub fn Line.is_under_way(self, tick: Int) -> Bool { @start <= tick < @end }

pub fn Line.word_at(self, tick: Int) -> read Word? {
  @words.first_where(word => word.is_sounding(tick))
}

fn pause_after(word: Str) -> Int {
  match word.bytes.last() {
    some('.' | '!' | '?') => 14
    some(',') => 8
    else => 3
  }
}

pub fn Line.new(actor: Actor, delivery: Delivery, text: Str, start: Int) -> Line {
  var words = List<Word>(), next = start, end = start
  for word in text.words() {
    syllables = syllables_of(word)
    end = next + syllables.size * syllable_ticks
    words.push(Word { text: word, syllables, start: next, end })
    next = end + pause_after(word)
  }

  Line { actor, direction: delivery, delivery, start, end, words }
}

test "words follow one another, with longer pauses at punctuation" {
  line = Line(:tree, :shout, "Rustle, I say. Hello", 100)
  expect line.words.map(word => (word.start, word.end))
    == [(100, 122), (130, 141), (144, 155), (169, 191)]
  expect (line.start, line.end) == (100, 191)
  expect line.word_at(140)?.text == "I" and line.word_at(141) is none
}
