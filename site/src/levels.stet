// The puzzles on offer. They get harder as the day goes on.
import json { Json }
import ./bank { Side }
import ./landscape { Landscape }

// `foresight` is how many of a neighbor's stances the player has to keep in mind at once.
pub table Level | title: Str | side: Side | largest_area: Int | has_halves: Bool | foresight: Int
    | blurb: Str {
  dawn  | "Dawn"  | 9  | 5 | false | 1 | "A small herd, and small triangles."
  noon  | "Noon"  | 11 | 6 | false | 1 | "More giraffes, and more tilted stances."
  dusk  | "Dusk"  | 13 | 8 | true  | 2 | "Half areas, and some looking ahead."
  night | "Night" | 14 | 8 | true  | 4 | "A crowded shore. Bring your pencil."
}

pub const puzzles_per_level = 30

pub type Number = Int where 1 <= it <= puzzles_per_level

// The same id always gives the same puzzle.
pub data PuzzleId is Json { level: Level, number: Number }

pub fn Level.puzzles(self) -> List<PuzzleId> {
  List.filled_by(puzzles_per_level, i => PuzzleId { level: self, number: i + 1 })
}

pub fn PuzzleId.parse(level: Str, number: Str) -> PuzzleId? {
  PuzzleId { level: try Level.from_name(level), number: try Number.of(try number.to_int()) }
}

pub fn PuzzleId.title(self) -> Text { "{@level.title} {@number}" }

// The landscapes take turns.
pub fn PuzzleId.landscape(self) -> Landscape { Landscape.all[(@number - 1) % Landscape.all.size] }

pub fn PuzzleId.herd_size(self) -> Int { room_for(@level, @landscape()) }

// A river has the most shore for giraffes to stand on, and twin pools have the least.
table room_for(level: Level, landscape: Landscape) -> Int {
  :dawn  | :river      => 5
  :dawn  | _           => 4
  :noon  | :river      => 7
  :noon  | _           => 6
  :dusk  | :river      => 10
  :dusk  | :waterhole  => 8
  :dusk  | :twin_pools => 7
  :night | :river      => 11
  :night | :waterhole  => 9
  :night | :twin_pools => 8
}
