// Which puzzle is meant.
import ./levels { PuzzleId }

// One of the 120, or a link's code.
pub type Source = numbered(PuzzleId) | shared(Text)
