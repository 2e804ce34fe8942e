// The units of distance that persistence is worked out in.
//
// Density is one over distance, which overflows for the least distances and loses its digits for
// the greatest. No one unit suits them all, so each group is measured in one that suits its peak.
// Both are powers of two, so changing units adds no rounding.

const large_length = 2.0.powi(200)

pub type Unit = small | large

pub fn suited_to(distance: F64) -> Unit {
  if distance < 1.0 { :small } else { :large }
}

pub fn Unit.length(self) -> F64 {
  match self {
    :small => 1.0 / large_length
    :large => large_length
  }
}

// This can only overflow if the persistence is more than any group in the new unit has, and only
// underflow if it's too little to change such a group's total.
pub fn convert(persistence: F64, from: Unit, to: Unit) -> F64 {
  claim if persistence >= 0.0 { result >= 0.0 }

  ratio = large_length * large_length
  match (from, to) {
    (:small, :large) => persistence * ratio
    (:large, :small) => persistence / ratio
    else => persistence
  }
}
