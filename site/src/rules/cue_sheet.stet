// Cues, which are saved settings of the faders and switches. Each line of a play can have one.
import ../play/cast { cast_size }
import ../play/script { LineNumber, line_count }
import ./desk { Channel, Desk }

pub data Cue { channels: [Channel; cast_size] }

pub fn Cue.of(board: Desk) -> Cue { Cue { channels: board.channels } }

// The desk as it would be with this cue on it.
pub fn Cue.loaded_on(self, board: Desk) -> Desk {
  claim result.channels == @channels and result.filters == board.filters

  Desk { ..board, channels: @channels }
}

pub data Sheet { cues: [Cue?; line_count] = [none; line_count] }

pub fn Sheet.cue(self, number: LineNumber) -> Cue? { @cues[number - 1] }

pub fn Sheet.count(self) -> Size { @cues.count(cue => cue is not none) }

// Whether this has a cue for every line that the other has one for.
pub fn Sheet.covers(self, other: Sheet) -> Bool {
  claim result == every number: LineNumber { other.cue(number) is none or @cue(number) is not none }

  for number in 1..=line_count {
    if @cue(number) is none and other.cue(number) is not none { return false }
  }

  true
}

// The lines for which both sheets have a cue, but not the same one.
pub fn Sheet.clashes(self, other: Sheet) -> List<LineNumber> {
  claim every number: LineNumber {
    result.has(number)
      == (@cue(number) is not none
        and other.cue(number) is not none
        and @cue(number) != other.cue(number))
  }

  var numbers = List<LineNumber>()
  for number in 1..=line_count {
    if @cue(number) is some(ours) and other.cue(number) is some(theirs) and ours != theirs {
      numbers.push(number)
    }
  }

  numbers
}

// Those of the lines that once clashed which still do.
pub fn Sheet.still_clashing(self, other: Sheet, clashed: [LineNumber]) -> List<LineNumber> {
  claim every number: LineNumber {
    result.has(number)
      == (clashed.has(number)
        and @cue(number) is not none
        and other.cue(number) is not none
        and @cue(number) != other.cue(number))
  }

  @clashes(other).filter(number => clashed.has(number))
}

// Saves a line's cue, or deletes it if `cue` is none.
pub fn Sheet.put(edit self, number: LineNumber, cue: Cue?) {
  claim every other: LineNumber {
    @cue(other) == if other == number { cue } else { old @cue(other) }
  }

  @cues[number - 1] = cue
}
