// A phrase as it's written: a tree of parts, each with its place in the file.
import ./moves { Count, Move }

// Both count from 1, and a column is a character.
pub data Place { line: Int, column: Int }

pub fn Place.text(self) -> Text { "line {@line}, column {@column}" }

pub data Part { place: Place, shape: Shape }

pub type Shape =
  | move(Move)
  | named(Size)  // the position of an earlier phrase
  | sequence(List<Part>)
  | mirror(Part)
  | split(Part)  // the right half dances it mirrored
  | repeat(Count, Part)

// Where two parts meet: in a sequence, or where a repeat goes round again.
pub type JoinKind = in_sequence | in_repeat
