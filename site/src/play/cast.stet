// The six children in the play. Each wears a microphone, and has a channel on the desk.
pub const cast_size = 6

pub table Actor | role: Str  | child: Str {
  narrator      | "Narrator" | "Priya"
  queen         | "Queen"    | "Mabel"
  knight        | "Knight"   | "Oscar"
  wizard        | "Wizard"   | "Kofi"
  dragon        | "Dragon"   | "Juno"
  tree          | "Tree"     | "Colin"
}

// The number on an actor's strip and pin, and under them on the stage.
pub fn Actor.microphone_number(self) -> Int { Int(self) + 1 }
