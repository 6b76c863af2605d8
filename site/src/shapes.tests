import ./bank { Bank, Clue }
import ./geometry { squared_distance }
import ./sketches { stance }

expect strides(stance("A1 D2 B4")) == ["3 by 1"]
expect strides(stance("A1 F1 E4")) == ["4 by 3", "5 by 0"]

// Two stances are the same shape if their sides are the same, and count out in the same way.
fn outline(it: Stance) -> (Int, List<Text>) {
  (
    squared_distance(it.left, it.right),
    [stride(it.muzzle, it.left), stride(it.muzzle, it.right)].sorted(),
  )
}

test "the guide has each shape that can be made on a bank, once" {
  (half_squares, bare) = (each(1..=24), Bank { side: each(5, 9, 14), water: [] })
  var made = Set<(Int, List<Text>)>()
  for muzzle in bare.pegs() {
    for it in bare.stances(Clue { muzzle, half_squares }) { made.add(outline(it)) }
  }

  listed = with_area(half_squares, bare.side).map(it => outline(it))
  expect listed.size == made.size and Set.of(listed) == made
}

test "the two shapes of area 3 differ in the steps from hoof to hoof" {
  expect with_area(6, 9).map(it => caption(it).join(", "))
    == ["3 by 1, 6 by 0 apart", "3 by 1, 2 by 0 apart"]
}

test "no two shapes of one area have the same caption, on any bank" {
  for side in 5..=14 {
    for half_squares in 1..=24 {
      captions = with_area(half_squares, side).map(it => caption(it).sorted())
      expect Set.of(captions).size == captions.size
    }
  }
}
