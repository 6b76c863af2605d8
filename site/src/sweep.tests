import ./sketches { pegs }

test "a pointer's move passes the pegs that it's over as it crosses their middles" {
  expect pegs_passed(Place { x: 450, y: 650 }, Place { x: 50, y: 650 }) == pegs("A7 B7 C7 D7 E7")
  expect pegs_passed(Place { x: 50, y: 50 }, Place { x: 150, y: 350 }) == pegs("A1 A2 B3 B4")

  // This runs along the top of the first row, and only just reaches the second.
  expect pegs_passed(Place { x: 50, y: 5 }, Place { x: 450, y: 105 }) == pegs("A1 B1 C1 D1 E2")
  expect pegs_passed(Place { x: 60, y: 50 }, Place { x: 140, y: 50 }).is_empty()
}

test "with the pegs at its ends, a pointer's move leaves no gap" (from: Place, to: Place) {
  ends = [from, to].map(it => Peg { x: it.x / step, y: it.y / step })
  all = ends[..] + pegs_passed(from, to)
  for x in min(ends[0].x, ends[1].x)..=max(ends[0].x, ends[1].x) { expect all.any(it => it.x == x) }
  for y in min(ends[0].y, ends[1].y)..=max(ends[0].y, ends[1].y) { expect all.any(it => it.y == y) }
}
