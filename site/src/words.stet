// How the page puts things.

// An area, such as "4" or "2½".
pub fn area(half_squares: Int) -> Text {
  whole = half_squares / 2
  if half_squares % 2 == 0 { "{whole}" } else if whole == 0 { "½" } else { "{whole}½" }
}

test area {
  8 => "4"
  5 => "2½"
  1 => "½"
}
