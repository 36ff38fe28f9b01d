// The mixing desk, which has a channel for each actor and three narrow filters.
import ../play/cast { Actor, cast_size }
import ./levels { decibel }
import ./notes { Note }

pub const fader_bottom = -18
pub const fader_top = 12
pub const filter_count = 3

// How many decibels one press of a key moves a fader.
pub const key_step = 3

// A fader's gain in whole decibels. At the very bottom its microphone is closed.
pub type Fader = Int where fader_bottom <= it <= fader_top

// Each filter is named after its key.
pub table FilterId | letter: Str {
  z                | "Z"
  x                | "X"
  c                | "C"
}

pub data Channel { fader: Fader = 0, is_muted: Bool = false }
pub data Filter { note: Note, is_on: Bool = false }

// A filter, and the note that it's to be put on.
pub data Tuning { id: FilterId, note: Note }

pub data Desk {
  channels: [Channel; cast_size] = [Channel {}; cast_size],
  filters: [Filter; filter_count] = [Filter { note: 6 }, Filter { note: 18 }, Filter { note: 30 }],
}

pub fn Channel.is_open(self) -> Bool { not @is_muted and @fader > fader_bottom }

pub fn Desk.channel(self, actor: Actor) -> Channel { @channels[Int(actor)] }

pub fn Desk.filter(self, id: FilterId) -> Filter { @filters[Int(id)] }

// Moving a filter switches it on, since that's what anyone who reaches for it wants.
pub fn Desk.tune(edit self, tuning: Tuning) {
  @filters[Int(tuning.id)] = Filter { note: tuning.note, is_on: true }
}

pub fn Desk.open_count(self) -> Size { @channels.count(channel => channel.is_open()) }

// How much a filter takes off a note that's this many semitones from its own.
table cut_at_offset(semitones: Int) -> Int {
  0    => 12 * decibel
  1    => 9 * decibel
  2    => 4 * decibel
  else => 0
}

pub fn Filter.cut_at(self, note: Note) -> Int {
  claim 0 <= result <= 12 * decibel
  claim (result > 0) == (@is_on and @note - 2 <= note <= @note + 2)

  if @is_on { cut_at_offset((note - @note).abs()) } else { 0 }
}

pub fn Desk.cut_at(self, note: Note) -> Int { @filters.sum(filter => filter.cut_at(note)) }

pub fn Desk.can_cut_more(self, note: Note) -> Bool {
  @filters.any(filter => not filter.is_on or filter.note != note)
}
