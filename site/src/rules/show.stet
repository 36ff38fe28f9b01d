// A performance in progress. It moves on a tick at a time, under whatever the desk is set to.
import ../play/cast { Actor, cast_size }
import ../play/lines { Line, Word }
import ../play/script { Script }
import ./desk { Desk }
import ./feedback { Ring, loudest_ring, resting_ring }
import ./hearing { Hall, Reception, Voice, quiet_hall }
import ./notes

// A ring counts as a howl once it's louder than a quiet hall.
pub fn is_howl(ring: Ring) -> Bool { ring > quiet_hall }

// Other files can't write these fields, so only `advance` moves a ring or adds to a word's
// reception.
pub type Show {
  pub readonly script: Script,
  pub readonly tick: Int = 0,
  pub readonly rings: [Ring; cast_size] = [resting_ring; cast_size],
  pub readonly howl_ticks: Int = 0,
  // The hall and the desk in each tick so far, and whether any loop's gain has been over one. Only
  // proofs can read these, and they're never really kept.
  pub readonly halls: ProofOnly<List<Hall>> = proof_only([]),
  pub readonly desks: ProofOnly<List<Desk>> = proof_only([]),
  pub readonly has_exceeded_one: ProofOnly<Bool> = proof_only(false),
}
  claim @halls.size == @tick and @desks.size == @tick
  claim every hall in @halls {
    every ring in hall.rings { ring >= resting_ring }
  }
  // A word's reception is the sum of the hall's sounds during that word, and nothing else.
  claim every line in @script.lines { is_up_to_date(line, @halls) }
  // A voice is faint in each tick that its microphone was closed.
  claim every i, hall in @halls { closed_are_faint(hall, @desks[i]) }
  // Until some loop's gain exceeds one, nothing rings at all.
  claim if not @has_exceeded_one {
    @howl_ticks == 0 and (every ring in @rings { ring == resting_ring }) and every hall in @halls {
      every ring in hall.rings { ring == resting_ring }
    }
  }

pub spec fn closed_are_faint(hall: Hall, desk: Desk) -> Bool {
  every actor: Actor {
    desk.channel(actor).is_open() or hearing.is_faint(hall, actor)
  }
}

// Picks a word's ticks out of a list that has an item for each tick so far.
pub spec fn during<T: Exact>(word: Word, ticks: [T]) -> [T] {
  from = word.start.clamp(0, ticks.size)
  ticks[from..word.end.clamp(from, ticks.size)]
}

spec fn is_up_to_date(line: Line, halls: [Hall]) -> Bool {
  every word in line.words {
    hearing.adds_up(word.reception, during(word, halls), line.actor)
  }
}

pub fn Show.new(take script: Script) -> Show {
  // It's the same play, and nothing of it has been heard yet.
  claim result.tick == 0 and result.howl_ticks == 0 and not result.has_exceeded_one
  claim every ring in result.rings { ring == resting_ring }
  claim is_same_play(script, result.script)
  claim every line in result.script.lines {
    every word in line.words { word.reception == Reception {} }
  }

  var fresh = script
  for edit line in fresh.lines { forget(edit line) }
  Show { script: fresh }
}

fn forget(edit line: Line) {
  claim is_same_line(old line, line)
  claim every word in line.words { word.reception == Reception {} }

  for edit word in line.words { word.reception = Reception {} }
}

// Two scripts are the same play if they differ only in how their words were received.
spec fn is_same_play(one: Script, other: Script) -> Bool {
  identical(other, Script { ..one, lines: other.lines })
    and other.lines.size == one.lines.size
    and every i, line in one.lines { is_same_line(line, other.lines[i]) }
}

spec fn is_same_line(one: Line, other: Line) -> Bool {
  identical(other, Line { ..one, words: other.words })
    and other.words.size == one.words.size
    and every i, word in one.words {
      identical(other.words[i], Word { ..word, reception: other.words[i].reception })
    }
}

// Whether this is the same performance as `earlier`, at that tick or a later one.
pub spec fn Show.continues(self, earlier: Show) -> Bool {
  is_same_play(earlier.script, @script)
    and earlier.tick <= @tick
    and @halls[..earlier.tick] == earlier.halls
}

// Nothing that happens later changes how a finished word was received.
pub proof fn finished_word_is_settled(now: Show, later: Show, line_at: Size, word_at: Size) {
  require later.continues(now)
  require line_at < now.script.lines.size, word_at < now.script.lines[line_at].words.size
  require now.script.lines[line_at].words[word_at].end <= now.tick

  spec word = now.script.lines[line_at].words[word_at]
  claim later.script.lines[line_at].words[word_at].reception == word.reception

  prove during(word, later.halls) == during(word, now.halls)
}

pub fn Show.is_over(self) -> Bool { @tick >= @script.length }

pub fn Show.ring_of(self, actor: Actor) -> Ring { @rings[Int(actor)] }

pub fn Show.loop_length(self, actor: Actor) -> Int { @script.spot_of(actor, @tick).loop_length() }

pub fn Show.note_of(self, actor: Actor) -> notes.Note { notes.ringing_at(@loop_length(actor)) }

pub fn Show.loop_gain(self, desk: Desk, actor: Actor) -> Int? {
  claim result == feedback.loop_gain(desk, actor, @script.spot_of(actor, @tick).loop_length())

  feedback.loop_gain(desk, actor, @loop_length(actor))
}

pub fn Show.is_ringing(self, desk: Desk, actor: Actor) -> Bool {
  feedback.exceeds_one(@loop_gain(desk, actor))
}

fn Show.voice_of(self, desk: Desk, actor: Actor) -> Voice? {
  line = try @script.line_of(actor, @tick)
  _ = try line.word_at(@tick)
  hearing.voice_through(desk.channel(actor), line.delivery)
}

// Everything that's sounding now. The audience's ears and the page's own sound both start here.
pub fn Show.hall(self, desk: Desk) -> Hall {
  // Each ring is there at its level, whether or not its microphone is still open.
  claim every actor: Actor { result.rings[Int(actor)] == @rings[Int(actor)] }

  // An actor's voice is there just while they're saying a word, whether it's gossip or not, as it's
  // really delivered and through their own channel.
  claim every actor: Actor {
    if @script.lines.first_where(line => line.actor == actor and line.start <= @tick < line.end)
          is some(line)
        and line.words.any(word => word.start <= @tick < word.end) {
      result.voices[Int(actor)] == hearing.voice_through(desk.channels[Int(actor)], line.delivery)
    } else {
      result.voices[Int(actor)] is none
    }
  }

  // The hall is quiet, except during a disturbance.
  claim if @script.disturbances.first_where(it => it.start <= @tick < it.end) is some(it) {
    result.noise == it.noise.level
  } else {
    result.noise == 360
  }

  var now = Hall { noise: @script.noise_level_at(@tick) }
  for actor in Actor.all {
    now.voices[Int(actor)] = @voice_of(desk, actor)
    now.rings[Int(actor)] = @ring_of(actor)
  }

  now
}

pub fn Show.advance(edit self, desk: Desk) {
  // Feedback grows only when the gain around its loop exceeds one.
  claim every actor: Actor {
    if @ring_of(actor) > old @ring_of(actor) { (old @loop_gain(desk, actor) else 0) > 0 }
  }

  // It does grow then, until the amplifier has no more to give. Otherwise it dies away.
  claim every actor: Actor {
    gain = old @loop_gain(desk, actor) else 0
    (before, after) = (old @ring_of(actor), @ring_of(actor))
    if gain > 0 {
      after > before or after == loudest_ring
    } else {
      after < before or after == resting_ring
    }
  }

  // Closing a microphone always quiets its howl, whatever else is going on.
  claim every actor: Actor {
    if not desk.channel(actor).is_open() and is_howl(old @ring_of(actor)) {
      @ring_of(actor) < old @ring_of(actor)
    }
  }

  // The time spent howling counts each tick that leaves some ring louder than a quiet hall.
  claim @howl_ticks == old @howl_ticks + if @rings.any(ring => ring > 360) { 1 } else { 0 }

  // Each word that's being spoken gains this tick's sounds, and no other word changes.
  claim @tick == old @tick + 1 and is_same_play(old @script, @script)
  claim every i, line in old @script.lines {
    has_listened(line, @script.lines[i], old @hall(desk), old @tick)
  }

  // The history that the type's claims speak of is the real one.
  claim @halls == old @halls + [old @hall(desk)] and @desks == old @desks + [desk]
  claim @continues(old self)
  claim @has_exceeded_one
    == (old @has_exceeded_one or any actor: Actor { (old @loop_gain(desk, actor) else 0) > 0 })

  gains = @loop_gains(desk)
  rings = next_rings(@rings, gains)
  now = @hall(desk)
  tick = @tick
  spec before = @script.lines
  for edit line in @script.lines { listen(edit line, now, tick) }
  prove every i, line in before { is_up_to_date(@script.lines[i], @halls + [now]) } by {
    stays_up_to_date(line, @script.lines[i], @halls, now)
  }

  @halls = proof_only(@halls + [now])
  @desks = proof_only(@desks + [desk])
  @has_exceeded_one = proof_only(@has_exceeded_one or any gain in gains { (gain else 0) > 0 })
  @rings = rings
  if rings.any(is_howl) { @howl_ticks += 1 }
  @tick += 1
}

fn Show.loop_gains(self, desk: Desk) -> [Int?; cast_size] {
  claim every actor: Actor { result[Int(actor)] == @loop_gain(desk, actor) }

  var gains: [Int?; cast_size] = [none; cast_size]
  for actor in Actor.all { gains[Int(actor)] = @loop_gain(desk, actor) }
  gains
}

fn next_rings(rings: [Ring; cast_size], gains: [Int?; cast_size]) -> [Ring; cast_size] {
  claim every i in 0..cast_size { result[i] == feedback.next_ring(rings[i], gains[i]) }

  var next = rings
  for i in 0..cast_size { next[i] = feedback.next_ring(rings[i], gains[i]) }
  next
}

spec fn has_listened(before: Line, after: Line, now: Hall, tick: Int) -> Bool {
  after.words.size == before.words.size and every i, word in before.words {
    after.words[i].text == word.text
      and after.words[i].reception
        == if word.start <= tick < word.end {
          word.reception.plus(now.reception_of(before.actor))
        } else {
          word.reception
        }
  }
}

fn listen(edit line: Line, now: Hall, tick: Int) {
  claim has_listened(old line, line, now, tick) and is_same_line(old line, line)

  actor = line.actor
  for edit word in line.words {
    if word.is_sounding(tick) {
      word.reception = word.reception.plus(now.reception_of(actor))
    }
  }
}

proof fn stays_up_to_date(before: Line, after: Line, halls: [Hall], now: Hall) {
  require is_up_to_date(before, halls), is_same_line(before, after)
  require has_listened(before, after, now, halls.size)

  claim is_up_to_date(after, halls + [now])

  prove every i, word in before.words {
    hearing.adds_up(after.words[i].reception, during(after.words[i], halls + [now]), after.actor)
  } by {
    prove during(after.words[i], halls + [now])
      == if word.start <= halls.size < word.end {
        during(word, halls) + [now]
      } else {
        during(word, halls)
      }
  }
}
