import ./samples { cove }
import ./sketches { stance }

test "a giraffe is kept out of another's way until that one is lifted" {
  var herd = Herd(cove)
  expect herd.stand(0, stance("C2 A3 E3"))
  expect herd.refusal(1, stance("E2 D3 F3")) == :clashes_with(stance("C2 A3 E3"))
  expect not herd.stand(1, stance("E2 D3 F3"))
  herd.lift(0)
  expect herd.stand(1, stance("E2 D3 F3"))
  expect herd.drinking_count() == 1 and not herd.is_complete()
}

test "a giraffe that moves isn't in its own way" {
  var herd = Herd(cove)
  expect herd.stand(0, stance("C2 A3 E3")) and herd.stand(0, stance("C2 B4 D4"))
  expect herd.stand(1, stance("E2 D3 F3"))
  expect herd.drinking_count() == 2 and herd.is_complete()
}

test "a stance that's refused leaves the giraffe as it was" {
  var herd = Herd(cove)
  expect herd.stand(0, stance("C2 B4 D4"))
  expect not herd.stand(0, stance("C2 B5 D5"))
  expect herd.standing == [some(stance("C2 B4 D4")), none]
}
