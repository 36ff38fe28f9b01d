// A sheet's cues as the text that a link carries, in letters and digits alone.
//
// The first character counts the cues, so that a text which is cut short never passes for a whole
// one. Each cue then has a character for its line and one for each channel, and a checksum of the
// play's number and all of that comes last. Links that were sent stay in use, so this can't change.
import crc
import ../play/cast { cast_size }
import ../play/script { LineNumber, last_play_number, line_count }
import ./cue_sheet { Cue, Sheet }
import ./desk { Channel, fader_bottom, fader_top }

const fader_positions = fader_top - fader_bottom + 1
const entry_size = 1 + cast_size
const checksum_size = 10

// There are just as many letters and digits as a channel has settings.
type Symbol = Int where 0 <= it < 62

fn character_of(symbol: Symbol) -> u8 {
  match symbol {
    0..=9 => '0' + u8(symbol)
    10..=35 => 'a' + u8(symbol - 10)
    else => 'A' + u8(symbol - 36)
  }
}

fn symbol_of(character: u8) -> Symbol? {
  match character {
    '0'..='9' => Int(character - '0')
    'a'..='z' => Int(character - 'a') + 10
    'A'..='Z' => Int(character - 'A') + 36
    else => none
  }
}

fn channel_symbol(channel: Channel) -> Symbol {
  channel.fader - fader_bottom + if channel.is_muted { fader_positions } else { 0 }
}

fn channel_of(symbol: Symbol) -> Channel {
  Channel { fader: symbol % fader_positions + fader_bottom, is_muted: symbol >= fader_positions }
}

fn write_entry(number: LineNumber, cue: Cue) -> [u8; entry_size] {
  claim every character in result { is_plain(character) }
  claim read_entry(result) == (number, cue)

  var entry = [character_of(number); entry_size]
  for i, channel in cue.channels { entry[1 + i] = character_of(channel_symbol(channel)) }
  entry
}

fn checksum(play_number: Int, body: [u8]) -> Text {
  Int(crc.crc32(crc.crc32(0, "{play_number}"), body)).zero_pad(checksum_size)
}

spec fn is_plain(character: u8) -> Bool { character is '0'..='9' | 'a'..='z' | 'A'..='Z' }

// The entries for the lines up to `last`.
spec fn entries(sheet: Sheet, last: Int) -> [u8] {
  require 0 <= last <= line_count
  claim result.size == entry_size * sheet.cues[..last].count(cue => cue is not none)
  claim every character in result { is_plain(character) }

  if last == 0 { return [] }
  cue = sheet.cue(last) else return entries(sheet, last - 1)
  entries(sheet, last - 1) + write_entry(last, cue)
}

spec fn body_of(sheet: Sheet) -> [u8] { [character_of(sheet.count())] + entries(sheet, line_count) }

pub fn encode(play_number: Int, sheet: Sheet) -> Text {
  claim result.bytes == body_of(sheet) + checksum(play_number, body_of(sheet)).bytes
  claim result.size == 1 + entry_size * sheet.count() + checksum_size

  var text = ""
  text.push(character_of(sheet.count()))
  for number in 1..=line_count {
    invariant text.bytes == [character_of(sheet.count())] + entries(sheet, number - 1)

    cue = sheet.cue(number) else continue
    for character in write_entry(number, cue) { text.push(character) }
  }

  text + checksum(play_number, text)
}

fn read_entry(entry: [u8]) -> (LineNumber, Cue)? {
  var cue = Cue { channels: [Channel {}; cast_size] }
  for i in 0..cast_size { cue.channels[i] = channel_of(try symbol_of(entry[1 + i])) }
  (try LineNumber.of(try symbol_of(entry[0])), cue)
}

// The cues in the first `count` entries of a text.
spec fn cues_in(text: [u8], count: Int) -> Sheet {
  require 0 <= count and (count == 0 or 1 + count * entry_size <= text.size)

  if count == 0 { return Sheet {} }
  var sheet = cues_in(text, count - 1)
  if read_entry(text[1 + (count - 1) * entry_size..][..entry_size]) is some((number, cue)) {
    sheet.put(number, cue)
  }

  sheet
}

// Gives none unless the text is just what would be written for the cues that it seems to hold.
pub fn decode(play_number: Int, text: [u8]) -> Sheet? {
  spec seen = cues_in(text, max(0, (text.size - 1 - checksum_size) / entry_size))
  claim result == if encode(play_number, seen).bytes == text { some(seen) } else { none }
  claim never panics
  claim terminates

  var sheet = Sheet {}
  for i in 0..(text.size - 1 - checksum_size) / entry_size {
    invariant sheet == cues_in(text, i)

    (number, cue) = read_entry(text[1 + i * entry_size..][..entry_size]) else continue
    sheet.put(number, cue)
  }

  if encode(play_number, sheet).bytes == text { sheet } else { none }
}

proof fn entries_read_back(text: [u8], sheet: Sheet, last: Int) {
  require 0 <= last <= line_count and appears_at(text, entries(sheet, last), 1)

  claim every number: LineNumber {
    cues_in(text, entries(sheet, last).size / entry_size).cue(number)
      == if number <= last { sheet.cue(number) } else { none }
  }

  if last == 0 { return }
  entries_read_back(text, sheet, last - 1)
}

// The cues that are taken from a link are exactly those that were sent.
pub proof fn link_reads_back(play_number: Int, sheet: Sheet) {
  claim decode(play_number, encode(play_number, sheet)) == sheet

  text = encode(play_number, sheet).bytes
  entries_read_back(text, sheet, line_count)
  prove every i in 0..line_count { cues_in(text, sheet.count()).cue(i + 1) == sheet.cue(i + 1) }
}

pub proof fn cut_link_is_refused(play_number: Int, sheet: Sheet, size: Size) {
  require size < encode(play_number, sheet).size

  claim decode(play_number, encode(play_number, sheet).bytes[..size]) is none
}

pub proof fn wrong_character_is_refused(play_number: Int, sheet: Sheet, at: Size, wrong: u8) {
  spec sent = encode(play_number, sheet).bytes

  require at < sent.size and wrong != sent[at]

  claim decode(play_number, sent.with_item_at(at, wrong)) is none

  text = sent.with_item_at(at, wrong)
  taken = decode(play_number, text) else return
  body = body_of(sheet)
  if at < body.size {
    prove body_of(taken) == body.with_item_at(at, wrong)

    // The text's checksum is still the old one, but one changed byte always changes a CRC.
    crc.crc32_shows_change(crc.crc32(0, "{play_number}"), body, at, wrong)
  }
}

// This leaves room for the longest play number in front of the cues.
pub proof fn link_is_short_and_plain(play_number: Int, sheet: Sheet) {
  claim "play={last_play_number}&q=".size + encode(play_number, sheet).size <= 300
  claim every character in encode(play_number, sheet).bytes { is_plain(character) }
}
