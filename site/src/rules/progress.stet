// How far a show has got through its script, and how the words are faring.
import ../play/cast { Actor }
import ../play/lines { Line, Word }
import ./hearing { Reception }
import ./review { Count }
import ./show { Show }

// The next few scripted lines that haven't finished, starting with any that's being said.
pub fn lines_to_come(now: Show, most: Size) -> List<Line> {
  claim result.is_empty() == (most == 0 or not has_lines_to_come(now))

  var found = List<Line>()
  for line in now.script.lines {
    if found.size < most and not line.is_gossip and line.end > now.tick { found.push(line) }
  }

  found
}

pub spec fn has_lines_to_come(now: Show) -> Bool {
  any line in now.script.lines { not line.is_gossip and line.end > now.tick }
}

pub type Fate = unsaid | sounding | heard | lost

pub fn fate_of(word: Word, tick: Int) -> Fate {
  if tick < word.start { return :unsaid }
  if tick < word.end { return :sounding }
  if word.reception.is_heard() { :heard } else { :lost }
}

// Whether a finished word of the line that an actor is saying was heard. One that's still sounding
// doesn't count, since it may yet be lost.
pub fn has_got_across(now: Show, actor: Actor) -> Bool {
  line = now.script.line_of(actor, now.tick) else return false
  line.words.any(word => fate_of(word, now.tick) == :heard)
}

// How the scripted words that are finished have fared.
pub fn count_so_far(now: Show) -> Count {
  var count = Count { heard: 0, total: 0 }
  for line in now.script.lines {
    if line.is_gossip { continue }
    count.heard += line.words.count(word => fate_of(word, now.tick) == :heard)
    count.total += line.words.count(word => word.end <= now.tick)
  }

  count
}

// How the latest word of the line that's being said is coming across.
pub fn latest_reception(now: Show) -> Reception? {
  line = try now.script.lines.first_where(it => not it.is_gossip and it.is_under_way(now.tick))
  word = try line.words.last_where(it => it.start < now.tick)
  word.reception
}
