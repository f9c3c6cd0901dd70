// How measurements are put into words.

pub fn paces(length: F64) -> Text {
  number = if length < 99.95 {
    length.to_fixed(1)
  } else {
    length.round().to_int_clamped().with_commas()
  }

  "{number} paces"
}

expect paces(1.618) == "1.6 paces" and paces(99.97) == "100 paces"
expect paces(103_682.4) == "103,682 paces"
