// Reads a stowage position's weight from its MEA segments.
import ./edifact { Segment }
import ./findings { Findings }

const max_digits = 18  // The limit of EDIFACT's data element 6314

// Returns the verified gross mass (VGM) if there's a readable one, and otherwise the declared
// weight (WT).
pub fn read_kilograms(measurements: [Segment], edit findings: Findings) -> Int? {
  var by_kind = Map<Text, Int>()
  for segment in measurements {
    (kind, unit, amount) = (segment.field(1), segment.field(3), segment.field(3, 1))
    kilograms = to_kilograms(amount, unit) else {
      findings.error(segment.number, "weight \"{unit}:{amount}\" isn't a number of KGM or LBR")
      continue
    }

    if by_kind.has(kind) {
      findings.error(segment.number, "a second MEA+{kind} for one position is ignored")
    } else {
      by_kind[kind] = kilograms
    }
  }

  by_kind.get("VGM") else by_kind.get("WT")
}

// Rounds to the nearest kilogram. EDIFACT allows a comma or a point as the decimal mark.
fn to_kilograms(amount: Str, unit: Str) -> Int? {
  micrograms_per_unit = match unit {
    "KGM" => 1_000_000_000
    "LBR" => 453_592_370
    else => return none
  }

  (whole, after_mark) = if amount.has(',') { amount.cut(',') } else { amount.cut('.') }
  fraction = after_mark else ""
  if whole.size + fraction.size > max_digits { return none }
  digits = try "{whole}{fraction}".parse_digits(10)
  divisor = i128(10.pow(fraction.size)) * 1_000_000_000
  Int((i128(digits) * micrograms_per_unit + divisor / 2) / divisor)
}
