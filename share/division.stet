// Divides whole kilograms in proportion to weights, with a cap on each portion.
import decimal
import ./terms { max_catch }

pub type Kg = Int where 0 <= it <= max_catch

pub data Portion { weight: Int, kg: Int = 0, is_capped: Bool = false }

// Returns a portion for each weight. Whoever would be over the cap is held at it, and the others
// divide what's left.
pub fn divide(total: Kg, cap: Kg, weights: [Int]) -> List<Portion> {
  require every weight in weights { weight >= 0 }
  claim result.size == weights.size and every i, weight in weights { result[i].weight == weight }
  claim is_proportional(result, total, cap)
  claim every portion in result { 0 <= portion.kg <= cap }
  claim every portion in result { portion.weight > 0 or portion.kg == 0 }

  // The portions only fall short of the total if nobody can take any more.
  claim result.sum(portion => portion.kg) <= total
  claim result.sum(portion => portion.kg) == total
    or every portion in result { portion.weight == 0 or portion.kg == cap }

  held = hold_at_cap(total, cap, weights)
  kilograms = split(total - held.sum(capped_kg), held.map(open_weight))
  List.filled_by(held.size, i => Portion { ..held[i], kg: capped_kg(held[i]) + kilograms[i] })
}

// Those who are under the cap divide what the others leave, at one rate for all. Each of the others
// would have been over the cap at that rate.
pub spec fn is_proportional(portions: [Portion], total: Int, cap: Int) -> Bool {
  left = total - portions.sum(portion => if portion.is_capped { portion.kg } else { 0 })
  whole = portions.sum(portion => if portion.is_capped { 0 } else { portion.weight })
  every portion in portions {
    if portion.is_capped {
      portion.kg == cap and portion.weight * left > cap * whole
    } else {
      whole == 0 or is_rounding_of(portion.kg, left * portion.weight, whole)
    }
  }
}

fn capped_kg(portion: Portion) -> Int {
  if portion.is_capped { portion.kg } else { 0 }
}

fn open_weight(portion: Portion) -> Int {
  if portion.is_capped { 0 } else { portion.weight }
}

// Finds who is held at the cap, and gives the others nothing yet. Holding one leaves more for the
// rest, which may put another over the cap, so this goes round until none is.
fn hold_at_cap(total: Kg, cap: Kg, weights: [Int]) -> List<Portion> {
  require every weight in weights { weight >= 0 }
  claim result.size == weights.size and every i, weight in weights { result[i].weight == weight }
  claim result.sum(capped_kg) <= total
  claim every portion in result {
    if portion.is_capped { portion.kg == cap and portion.weight > 0 }
  }

  claim every portion in result {
    portion.is_capped
      == (portion.weight * (total - result.sum(capped_kg)) > cap * result.sum(open_weight))
  }

  var portions = weights.map(weight => Portion { weight })
  var left: Int = total, whole = portions.sum(open_weight)
  loop {
    invariant 0 <= left == total - portions.sum(capped_kg) and whole == portions.sum(open_weight)
    invariant holds_only_those_over(portions, weights, cap, left, whole)

    var is_settled = true
    for at in 0..weights.size {
      invariant 0 <= left == total - portions.sum(capped_kg) and whole == portions.sum(open_weight)
      invariant holds_only_those_over(portions, weights, cap, left, whole)
      invariant not is_settled
        or every i in 0..at { open_weight(portions[i]) * left <= cap * whole }

      weight = open_weight(portions[at])
      if i128(weight) * left <= i128(cap) * whole { continue }
      prove 0 < weight <= whole
      prove every portion in portions {
        if portion.weight > 0 and portion.weight * left > cap * whole {
          portion.weight * (left - cap) > cap * (whole - weight)
        }
      } by {
        stays_over_cap(portion.weight, weight, left, whole, cap)
      }

      portions[at] = Portion { weight, kg: cap, is_capped: true }
      left -= cap
      whole -= weight
      is_settled = false
    }

    if is_settled { return portions }
  }
}

spec fn holds_only_those_over(
  portions: [Portion],
  weights: [Int],
  cap: Int,
  left: Int,
  whole: Int,
) -> Bool {
  portions.size == weights.size
    and (every i, weight in weights { portions[i].weight == weight })
    and every portion in portions {
      if portion.is_capped {
        portion.kg == cap and portion.weight > 0 and portion.weight * left > cap * whole
      }
    }
}

// Whoever is over the cap is still over it once another has been held there.
proof fn stays_over_cap(weight: Int, other: Int, left: Int, whole: Int, cap: Int) {
  require weight > 0, 0 < other <= whole, cap >= 0, left >= 0
  require weight * left > cap * whole, other * left > cap * whole
  claim weight * (left - cap) > cap * (whole - other)

  // The other was over the cap, so something is left once they've had it.
  prove left > cap

  if weight <= other {
    // The left side loses no more than the right does.
    prove weight * cap <= other * cap
  } else {
    // A larger weight does at least as well as the other would have.
    prove weight * (left - cap) >= other * (left - cap)
  }
}

// Each gets their exact part rounded down, and the kilograms that are left go to those who lost the
// most by that, or to the earlier of two who lost the same. If every weight is 0, nobody gets any.
pub fn split(total: Int, weights: [Int]) -> List<Int> {
  require total >= 0, every weight in weights { weight >= 0 }
  spec whole = weights.sum()
  claim result.size == weights.size
  claim result.sum() == if whole > 0 { total } else { 0 }
  claim every i, weight in weights { result[i] >= 0 and (weight > 0 or result[i] == 0) }
  claim every i, weight in weights {
    whole == 0 or is_rounding_of(result[i], total * weight, whole)
  }

  decimal.split_by_weights(total, weights) else List.filled(weights.size, 0)
}

// Whether `kg` is less than a kilogram from the exact fraction.
pub spec fn is_rounding_of(kg: Int, numerator: Int, denominator: Int) -> Bool {
  (kg - 1) * denominator < numerator < (kg + 1) * denominator
}
