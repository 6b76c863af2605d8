// Makes puzzles. It stands a herd along the shore, and then drops rocks on the rival stances until
// that herd is the only solution.
import random { Rng }
import ./bank { Bank, Clue }
import ./geometry { Peg, Stance, squared_distance, turn }
import ./landscape
import ./levels { Level, PuzzleId }
import ./logic { Options, clear_of }
import ./puzzle { Puzzle }

// How many puzzles are made, to choose one from.
const candidates_wanted = 3

// How many times a herd is shuffled about, before a shore is given up as too short for it.
const most_jostles = 12

pub fn set(id: PuzzleId) -> Puzzle {
  var rng = random.stream(Int(id.level), id.number)
  var best = candidate(id, edit rng)
  for _ in 1..candidates_wanted {
    other = candidate(id, edit rng)
    if interest(other) > interest(best) { best = other }
  }

  best
}

// A puzzle is better for having rivals that only the other giraffes rule out, and a mix of numbers.
fn interest(puzzle: Puzzle) -> Int {
  stances = logic.options_on(puzzle.bank).sum(it => it.size)
  areas = Set.of(puzzle.bank.clues.map(clue => clue.half_squares))
  stances + 4 * areas.size
}

fn candidate(id: PuzzleId, edit rng: Rng) -> Puzzle {
  loop {
    if attempt(id, edit rng) is some(puzzle) { return puzzle }
  }
}

fn attempt(id: PuzzleId, edit rng: Rng) -> Puzzle? {
  level = id.level
  var bank = landscape.flood(id.landscape(), level.side, edit rng)
  herd = try gather_herd(bank, id, edit rng)
  bank.clues = herd.map(it => Clue { muzzle: it.muzzle, half_squares: it.half_squares() })
  options = logic.options_on(bank)
  rocks = try drop_rocks(bank, herd, options, level.foresight, edit rng)
  bank.rocks = needed_rocks(rocks, options, level.foresight)

  // A puzzle has to have a rock, and call for all of its level's foresight.
  if bank.rocks.is_empty() or is_solvable(options, bank.rocks, level.foresight / 2) { return none }
  Puzzle.from(bank, level.foresight)
}

// Finds room for the whole herd, and returns it in reading order.
fn gather_herd(bank: Bank, id: PuzzleId, edit rng: Rng) -> List<Stance>? {
  var places = landscape.shallows(bank).map(muzzle => poses(bank, muzzle, id.level))
  for edit place in places { rng.shuffle(edit place) }
  var herd = List<Stance>()
  for _ in 0..most_jostles {
    rng.shuffle(edit places)
    for place in places {
      herd.push(
        place.first_where(pose => herd.all(other => leaves_room(pose, other))) else continue
      )
      if herd.size == id.herd_size() { return herd.sorted_by(it => it.muzzle.reading_order()) }
    }

    // The shore is full, so two giraffes leave, in the hope that three will fit in their place.
    rng.shuffle(edit herd)
    herd.truncate(max(herd.size - 2, 0))
  }

  none
}

// The stances that make a handsome giraffe of a size that suits the level.
fn poses(bank: Bank, muzzle: Peg, level: Level) -> List<Stance> {
  reach = bank.pegs().filter(peg => 5 <= squared_distance(muzzle, peg) <= 29 and bank.is_dry(peg))
  var found = List<Stance>()
  for i, one in reach {
    leg = squared_distance(muzzle, one)
    for other in reach[..i] {
      if squared_distance(muzzle, other) != leg { continue }

      // A giraffe that's spread wider than a right angle has no room for its neck.
      if squared_distance(one, other) > 2 * leg { continue }
      pose = Stance.joining(muzzle, one, other) else continue
      size = pose.half_squares()
      if 4 <= size <= 2 * level.largest_area and (level.has_halves or size % 2 == 0) {
        found.push(pose)
      }
    }
  }

  found
}

// The rules let triangles touch, but a solution looks better with some daylight between them.
// Muzzles that were side by side would be drawn on top of each other.
fn leaves_room(a: Stance, b: Stance) -> Bool {
  squared_distance(a.muzzle, b.muzzle) >= 2
    and not a.clashes(b)
    and is_clear_of(a, b)
    and is_clear_of(b, a)
}

fn is_clear_of(a: Stance, b: Stance) -> Bool {
  not brushes(a, b.muzzle) and not a.covers(b.left) and not a.covers(b.right)
}

// Whether a peg is within about a third of a step of the triangle. A rock or a muzzle that's drawn
// there would seem to be in the way, even if it isn't, so the solution keeps further off.
pub fn brushes(stance: Stance, peg: Peg) -> Bool {
  is_near_side(stance.muzzle, stance.right, peg)
    and is_near_side(stance.right, stance.left, peg)
    and is_near_side(stance.left, stance.muzzle, peg)
}

fn is_near_side(from: Peg, to: Peg, peg: Peg) -> Bool {
  depth = turn(from, to, peg)
  depth >= 0 or 10 * depth * depth < squared_distance(from, to)
}

// Each rock lands on a rival stance that logic couldn't rule out. Returns none if there's a rival
// that no rock can reach.
fn drop_rocks(
  bank: Bank,
  herd: [Stance],
  options: Options,
  foresight: Int,
  edit rng: Rng,
) -> List<Peg>? {
  free = bank.pegs().filter(peg => bank.is_dry(peg) and not herd.any(it => brushes(it, peg)))
  var rocks = List<Peg>(), left = options
  loop {
    left = logic.narrowed(clear_of(rocks, left), foresight)
    if logic.is_settled(left) { return rocks }
    useful = free.filter(peg => left.any(stances => stances.any(it => it.covers(peg))))
    rocks.push(try rng.choice(useful))
  }
}

// A later rock may do an earlier one's work too, so this takes away each that isn't missed.
fn needed_rocks(rocks: [Peg], options: Options, foresight: Int) -> List<Peg> {
  var needed: List<Peg> = rocks
  for rock in rocks {
    others = needed.filter(other => other != rock)
    if is_solvable(options, others, foresight) { needed = others }
  }

  needed
}

fn is_solvable(options: Options, rocks: [Peg], foresight: Int) -> Bool {
  logic.is_settled(logic.narrowed(clear_of(rocks, options), foresight))
}
