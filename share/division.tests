fn kilograms(total: Kg, cap: Kg, weights: [Int]) -> List<Int> {
  divide(total, cap, weights).map(portion => portion.kg)
}

test "with nobody over the cap, portions follow the weights" {
  expect kilograms(1_000, 500, [5, 3, 2]) == [500, 300, 200]
  expect not divide(1_000, 500, [5, 3, 2])[0].is_capped
}

test "the excess goes to the others, and can put one of them over the cap too" {
  expect kilograms(1_000, 400, [60, 10, 15, 15]) == [400, 150, 225, 225]
  expect kilograms(1_000, 350, [10, 30, 55, 5]) == [200, 350, 350, 100]
}

test "what nobody can take is left over" {
  expect kilograms(1_000, 300, [70, 0, 30]) == [300, 0, 300]
  expect kilograms(1_000, 0, [1, 2]) == [0, 0]
  expect kilograms(1_000, 300, [0, 0]) == [0, 0]
  expect kilograms(1_000, 300, []).is_empty()
}

test "a spare kilogram goes to the largest fraction, and in a tie to the first" {
  expect kilograms(10, 10, [1, 2, 4]) == [1, 3, 6]
  expect kilograms(100, 100, [1, 1, 1]) == [34, 33, 33]
}

test "the largest catch and weights don't overflow" {
  huge = 10.pow(16)
  expect kilograms(max_catch, max_catch / 2, [huge * 3, huge, 1])
    == [max_catch / 2, max_catch / 2, 0]
}

// An owner's page divides the catch again for each correction. This has far more owners than a list
// can, so that work which grows with their square runs out of time.
test "holding everyone at the cap is quick" {
  expect kilograms(max_catch, 1, List.filled(500_000, 1)).all(kg => kg == 1)
}

type Order = rising | falling | scattered

test "dividing is quick in any order, however many reach the cap" {
  (order, cap) = (each(Order.all), each(19_000, 20_001, 30_000))
  count = 500_000
  weights = List.filled_by(count, i => match order {
    :rising => i + 1
    :falling => count - i
    :scattered => i * 7_919 % count + 1
  })

  expect kilograms(max_catch, cap, weights).sum() == min(max_catch, count * cap)
}

// The office's way on paper: cut everyone who is over the cap, hand out the excess, and go round
// again.
fn by_hand(total: Int, cap: Int, weights: [Int]) -> List<F64> {
  var amounts = List.filled(weights.size, 0.0), excess = F64(total)
  for _ in 0..=weights.size {
    open =
      List.filled_by(weights.size, i => i).filter(i => amounts[i] < F64(cap) and weights[i] > 0)
    whole = F64(open.sum(i => weights[i]))
    for i in open { amounts[i] += excess * F64(weights[i]) / whole }
    excess = amounts.sum(amount => max(amount - F64(cap), 0.0))
    amounts = amounts.map(amount => min(amount, F64(cap)))
  }

  amounts
}

test "each portion is within a kilogram of the answer on paper" (
  total: u16,
  cap: u16,
  drawn: List<u8>,
) {
  weights = drawn.map(weight => Int(weight))
  exact = by_hand(total, cap / 4, weights)
  for i, kg in kilograms(Int(total), Int(cap / 4), weights) {
    expect (F64(kg) - exact[i]).abs() < 1.0
  }
}

test "a larger weight never gets less" (total: u16, cap: u16, drawn: List<u8>) {
  portions = kilograms(Int(total), Int(cap / 4), drawn.map(weight => Int(weight)))
  for i, weight in drawn {
    for j, other in drawn { expect weight <= other or portions[i] >= portions[j] }
  }
}

test "the cap costs nothing to those who aren't held at it" (
  total: u16,
  cap: u16,
  drawn: List<u8>,
) {
  whole = max(drawn.sum(weight => Int(weight)), 1)
  for portion in divide(Int(total), Int(cap / 4), drawn.map(weight => Int(weight))) {
    expect portion.is_capped or portion.kg >= Int(total) * portion.weight / whole
  }
}
