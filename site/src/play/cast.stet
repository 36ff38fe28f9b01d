// The six children in the play. Each wears a microphone, and has a channel on the desk.
pub const cast_size = 6

pub table Actor | role: Str  | child: Str {
  narrator      | "Narrator" | "Priya"
  queen         | "Queen"    | "Mabel"
  knight        | "Knight"   | "Oscar"
  wizard        | "Wizard"   | "Kofi"
  dragon        | "Dragon"   | "Juno"
  tree          | "Tree"     | "Colin"
}
