// Each play's cues, which are kept in the browser. Every cue has a key of its own, so neither
// damage to one nor a save in another tab can cost any other.
import json { Json }
import ./play/cast { cast_size }
import ./play/script { LineNumber, PlayNumber, line_count }
import ./rules/cue_sheet { Cue, Sheet }
import ./rules/desk { Channel, Fader }

pub const key_prefix = "cue/"
const last_play_key = "last-cued-play"

// Unlike a Channel this has no defaults, so a cue with a part missing counts as damaged.
data KeptCue { faders: [Fader; cast_size], muted: [Bool; cast_size] }
KeptCue is Json { is_saved = true }

// The saves and deletions that the browser wouldn't keep, by their keys.
var refused = Map<Text, Cue?>()

pub live has_refused = not @refused.is_empty()

fn key_of(play_number: PlayNumber, number: LineNumber) -> Text {
  "{key_prefix}{play_number}/{number}"
}

fn encode(cue: Cue) -> Text {
  var kept = KeptCue { faders: [0; cast_size], muted: [false; cast_size] }
  for i, channel in cue.channels {
    kept.faders[i] = channel.fader
    kept.muted[i] = channel.is_muted
  }

  json.encode(kept)
}

fn decode(text: Str) -> Cue? {
  kept = try json.try_decode<KeptCue>(text)
  var cue = Cue { channels: [Channel {}; cast_size] }
  for i in 0..cast_size {
    cue.channels[i] = Channel { fader: kept.faders[i], is_muted: kept.muted[i] }
  }

  cue
}

// A cue that's kept reads back as it was saved.
pub proof fn cue_reads_back(cue: Cue) { claim decode(encode(cue)) == cue }

fn cue_under(key: Str) -> Cue? {
  if @refused.get(key) is some(latest) { return latest }
  decode(try Storage.get(:local, key))
}

pub fn sheet_of(play_number: PlayNumber) -> Sheet {
  var sheet = Sheet {}
  for number in 1..=line_count { sheet.put(number, cue_under(key_of(play_number, number))) }
  sheet
}

fn play_in(key: Str) -> PlayNumber? {
  PlayNumber.of(try (try key.strip_prefix(key_prefix)).cut('/').0.to_int())
}

// The plays that may have cues, lowest first. Some may have only damaged or deleted ones.
pub fn plays() -> List<PlayNumber> {
  Set.of((Storage.keys(:local) + @refused.keys()).filter_map(key => play_in(key))).keys().sorted()
}

// Saves a line's cue, or deletes it if `cue` is none.
pub fn put(play_number: PlayNumber, number: LineNumber, cue: Cue?) {
  key = key_of(play_number, number)
  text = cue.map(encode)
  if not Storage.set(:local, key, text) {
    @refused[key] = cue
    return
  }

  _ = @refused.swap_remove(key)
  if cue is not none { set_last_play(play_number) }
}

// Saves the cues that came with a link, but only for lines that have none.
pub fn add(play_number: PlayNumber, sent: Sheet) {
  claim before put(target, number, cue) {
    target == play_number
      and cue is not none
      and cue == sent.cue(number)
      and last sheet_of(play_number) returned own
      and own.cue(number) is none
  }

  own = sheet_of(play_number)
  for number in 1..=line_count {
    if sent.cue(number) is some(cue) and own.cue(number) is none { put(play_number, number, cue) }
  }

  set_last_play(play_number)
}

// Saves a link's cues for just these lines, in place of those that they have.
pub fn replace_with(play_number: PlayNumber, sent: Sheet, numbers: [LineNumber]) {
  claim before put(target, number, cue) {
    target == play_number and numbers.has(number) and cue is not none and cue == sent.cue(number)
  }

  for number in numbers {
    if sent.cue(number) is some(cue) { put(play_number, number, cue) }
  }
}

fn set_last_play(play_number: PlayNumber) {
  _ = Storage.set(:local, last_play_key, "{play_number}")
}

// The play in which a cue was last saved, or for which some last came with a link.
pub fn last_play() -> PlayNumber? {
  PlayNumber.of(try Storage.get(:local, last_play_key)?.to_int())
}

test "a cue reads back as it was written" (cue: Cue) { expect decode(encode(cue)) == cue }
