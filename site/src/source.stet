// Which puzzle is meant.
import ./levels { PuzzleId }
import ./link
import ./puzzle { Puzzle }
import ./setter

// One of the 120, or a link's code.
pub type Source = numbered(PuzzleId) | shared(Text)

pub fn Source.puzzle(self) -> Puzzle {
  match self {
    :numbered(it) => setter.set(it)
    :shared(code) => link.puzzle_in(code) else panic("a code is checked before it's opened")
  }
}
