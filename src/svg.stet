// Writing numbers for SVG. A unit is a centimeter, and y points down, so heights are negated.

// Rounds to a tenth of a millimeter, and drops needless zeros.
pub fn number(value: F64) -> Text {
  require value.is_finite()

  rounded = value.round_to(2)
  if rounded == 0.0 { "0" } else { "{rounded}" }
}

expect [1.0, -0.001, 2.346, -100000.5].map(number) == ["1", "0", "2.35", "-100000.5"]
