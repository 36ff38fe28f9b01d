// A sheet's cues as the text that a link carries, in letters and digits alone.
//
// The first character counts the cues, so that a text which is cut short never passes for a whole
// one. Each cue then has a character for its line and one for each channel, and a checksum of the
// play's number and all of that comes last. Links that were sent stay in use, so this can't change.
import crc
import ../play/cast { cast_size }
import ../play/script { LineNumber, line_count }
import ./cue_sheet { Cue, Sheet }
import ./desk { Channel, fader_bottom, fader_top }

const fader_positions = fader_top - fader_bottom + 1
const entry_size = 1 + cast_size
const checksum_size = 10

// There are just as many letters and digits as a channel has settings.
type Symbol = Int where 0 <= it < 62

fn character_of(symbol: Symbol) -> u8 {
  match symbol {
    0..=9 => '0' + u8(symbol)
    10..=35 => 'a' + u8(symbol - 10)
    else => 'A' + u8(symbol - 36)
  }
}

fn symbol_of(character: u8) -> Symbol? {
  match character {
    '0'..='9' => Int(character - '0')
    'a'..='z' => Int(character - 'a') + 10
    'A'..='Z' => Int(character - 'A') + 36
    else => none
  }
}

fn channel_symbol(channel: Channel) -> Symbol {
  channel.fader - fader_bottom + if channel.is_muted { fader_positions } else { 0 }
}

fn channel_of(symbol: Symbol) -> Channel {
  Channel { fader: symbol % fader_positions + fader_bottom, is_muted: symbol >= fader_positions }
}

fn encode(play: Int, sheet: Sheet) -> Text {
  var text = ""
  text.push(character_of(sheet.count()))
  for number in 1..=line_count {
    cue = sheet.cue(number) else continue
    text.push(character_of(number))
    for channel in cue.channels { text.push(character_of(channel_symbol(channel))) }
  }

  checksum = Int(crc.crc32(crc.crc32(0, "{play}"), text))
  text + checksum.zero_pad(checksum_size)
}

// Q is how a prompt book writes "cue".
pub fn address(play: Int, sheet: Sheet) -> Href {
  if sheet.count() == 0 { "?play={play}" } else { "?play={play}&q={encode(play, sheet)}" }
}

fn read_entry(entry: [u8]) -> (LineNumber, Cue)? {
  var cue = Cue { channels: [Channel {}; cast_size] }
  for i in 0..cast_size { cue.channels[i] = channel_of(try symbol_of(entry[1 + i])) }
  (try LineNumber.of(try symbol_of(entry[0])), cue)
}

// Gives none unless the text is just what would be written for the cues that it seems to hold.
pub fn decode(play: Int, text: [u8]) -> Sheet? {
  var sheet = Sheet {}
  for i in 0..(text.size - 1 - checksum_size) / entry_size {
    (number, cue) = try read_entry(text[1 + i * entry_size..][..entry_size])
    sheet.put(number, cue)
  }

  if encode(play, sheet).bytes == text { sheet } else { none }
}
