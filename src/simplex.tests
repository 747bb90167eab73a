const enough_work = 1_000_000

fn limit_of(factors: [Int], at_most: Int) -> Limit {
  terms = List.filled_by(factors.size, i => Term { variable: i, factor: F64(factors[i]) })
  Limit { terms: terms.filter(term => term.factor != 0.0), at_most: F64(at_most) }
}

fn is_near(a: F64, b: F64) -> Bool { (a - b).abs() < 1e-6 }

test "three choices that exclude each other in pairs are each taken by half" {
  limits = [limit_of([1, 1, 0], 1), limit_of([0, 1, 1], 1), limit_of([1, 0, 1], 1)]
  var relaxation = Relaxation([4.0, 5.0, 6.0], limits)
  expect relaxation.solve(0.0, 0) == :gave_up
  expect relaxation.solve(0.0, enough_work) == :solved and is_near(relaxation.earnings(), 7.5)

  relaxation.fix(0, true)
  expect relaxation.solve(0.0, enough_work) == :solved and is_near(relaxation.earnings(), 4.0)
  relaxation.fix(1, true)
  expect relaxation.solve(0.0, enough_work) == :hopeless
  relaxation.release(0)
  relaxation.release(1)
  expect relaxation.solve(0.0, enough_work) == :solved and is_near(relaxation.earnings(), 7.5)
  expect relaxation.solve(7.6, enough_work) == :hopeless
}

fn keeps(limits: [Limit], shares: [F64]) -> Bool {
  limits.all(
    limit => limit.terms.sum(term => term.factor * shares[term.variable]) < limit.at_most + 1e-6
  )
}

type Factor = Int where -1 <= it <= 2
type Small = Int where 0 <= it <= 3

test "the answer keeps the limits, and no whole choices earn more" (
  prices: [u8; 6],
  rows: [([Factor; 6], Small); 5],
) {
  limits = rows.map(((factors, at_most)) => limit_of(factors, at_most))
  var relaxation = Relaxation(prices.map(price => F64(price)), limits)
  expect relaxation.solve(0.0, enough_work) == :solved
  shares = List.filled_by(6, i => relaxation.share(i))
  expect keeps(limits, shares) and shares.all(share => -1e-6 < share < 1.0 + 1e-6)
  for mask in 0..64 {
    whole = List.filled_by(6, i => F64((mask >> i) % 2))
    earned = List.filled_by(6, i => whole[i] * F64(prices[i])).sum()
    if keeps(limits, whole) { expect earned < relaxation.earnings() + 1e-6 }
  }
}
