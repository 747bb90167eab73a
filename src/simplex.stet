// Finds the most that some yes-or-no choices could earn within linear limits, if each choice could
// be taken in part. It uses the dual simplex method, which needs only a few more steps after a
// choice is fixed or released.

pub data Term { variable: Size, factor: F64 }

// The terms are in order of their variables, and each variable is a choice.
pub data Limit { terms: List<Term>, at_most: F64 }

// A variable is a choice, or what's unused of a limit. A basic one follows from the others by its
// row. Each of the others is at the bound where it earns most, and earns `gain` as it rises by 1.
data Variable { low: F64 = 0.0, high: F64, value: F64, gain: F64, is_basic: Bool }

// `basic` rises by each term's factor as that term's variable rises by 1.
data Row { basic: Size, terms: List<Term>, weight: F64 }

fn Row.new(basic: Size, take terms: List<Term>) -> Row {
  weight = 1.0 + terms.sum(term => term.factor * term.factor)
  Row { basic, terms, weight }
}

// Differences below this are rounding errors.
pub const tolerance = 1e-7

// How far below a goal the earnings have to be bounded, for it to be out of reach.
const margin = 1e-3

// This keeps the rows and their index within about 200 MB.
const max_terms = 4_000_000

// The work of a search or a hash, where visiting a term is 1.
const lookup_work = 10

// `work` counts the terms and rows that have been visited, and so stands in for time.
pub type Relaxation {
  prices: List<F64>,
  limits: List<Limit>,
  variables: List<Variable>,
  rows: List<Row> = [],
  rows_using: List<Set<Size>> = [],  // for each variable, the rows that have a term for it
  term_count: Int = 0,
  pub readonly work: Int = 0,
}

// `unsure` means that it looks hopeless, but rounding errors keep that from being confirmed.
pub type Verdict = solved | hopeless | unsure | gave_up

pub fn Relaxation.new(prices: [F64], take limits: List<Limit>) -> Relaxation {
  variables = prices.map(gain => Variable { high: 1.0, value: 1.0, gain, is_basic: false })
  var relaxation = Relaxation { prices, limits, variables }
  relaxation.restart()
  relaxation
}

// Builds the rows afresh from the limits, with every choice taken that may be and that pays.
fn Relaxation.restart(edit self) {
  @variables.truncate(@prices.size)
  for choice, price in @prices {
    Variable { low, high, .. } = @variables[choice]
    value = if price > 0.0 { high } else { low }
    @variables[choice] = Variable { low, high, value, gain: price, is_basic: false }
  }

  @rows.clear()
  @rows_using = List.filled(@prices.size + @limits.size, Set<Size>())
  for i, limit in @limits {
    terms = limit.terms.map(term => Term { ..term, factor: -term.factor })
    unused = limit.at_most + terms.sum(term => term.factor * @variables[term.variable].value)
    for term in terms { @rows_using[term.variable].add(i) }

    @rows.push(Row(@variables.size, terms))
    @variables.push(Variable { high: F64.infinity(), value: unused, gain: 0.0, is_basic: true })
  }

  @term_count = @rows.sum(row => row.terms.size)
  @work += lookup_work * @term_count
}

// How much of a choice is taken, from 0 to 1.
pub fn Relaxation.share(self, choice: Size) -> F64 { @variables[choice].value }

pub fn Relaxation.earnings(self) -> F64 {
  var total = 0.0
  for choice, price in @prices { total += price * @share(choice) }

  total
}

pub fn Relaxation.fix(edit self, choice: Size, is_taken: Bool) {
  share = if is_taken { 1.0 } else { 0.0 }
  @set_bounds(choice, share, share)
}

pub fn Relaxation.release(edit self, choice: Size) { @set_bounds(choice, 0.0, 1.0) }

fn Relaxation.set_bounds(edit self, choice: Size, low: F64, high: F64) {
  @variables[choice].low = low
  @variables[choice].high = high
  if @variables[choice].is_basic { return }
  @move_to(choice, if @variables[choice].gain > 0.0 { high } else { low })
}

// It's hopeless if the limits can't be kept while earning `at_least`. Rounding errors build up in
// the rows, so that's confirmed from the limits themselves, and if it can't be, it starts afresh.
pub fn Relaxation.solve(edit self, at_least: F64, max_work: Int) -> Verdict {
  verdict = @iterate(at_least, max_work)
  if verdict is not :unsure { return verdict }
  @restart()
  @iterate(at_least, max_work)
}

fn Relaxation.iterate(edit self, at_least: F64, max_work: Int) -> Verdict {
  loop {
    @work += @prices.size

    // Earnings only fall from here on.
    if @earnings() < at_least - 10.0 * margin {
      tolls = @variables[@prices.size..].map(unused => -unused.gain)
      return if @most_with(@prices, tolls) < at_least - margin { :hopeless } else { :unsure }
    }

    if @work > max_work or @term_count > max_terms { return :gave_up }
    row = @worst_row() else return :solved
    if not @repair(row) {
      return if @is_contradiction(row) { :hopeless } else { :unsure }
    }
  }
}

// A bound on what can be earned at these prices. It's found by dropping the limits and charging a
// toll for using each, and it holds whatever the tolls are.
fn Relaxation.most_with(edit self, take prices: List<F64>, tolls: [F64]) -> F64 {
  var most = 0.0
  for i, limit in @limits {
    if tolls[i] <= 0.0 { continue }
    most += tolls[i] * limit.at_most
    for term in limit.terms { prices[term.variable] -= tolls[i] * term.factor }

    @work += limit.terms.size
  }

  for choice, price in prices {
    most += price * if price > 0.0 { @variables[choice].high } else { @variables[choice].low }
  }

  @work += 2 * @variables.size
  most
}

// Whether the limits that add up to this row can't all be kept. If they could, then with no prices
// it would be possible to earn 0.
fn Relaxation.is_contradiction(edit self, row: Size) -> Bool {
  basic = @rows[row].basic
  sign = if @variables[basic].shortfall() > 0.0 { -1.0 } else { 1.0 }
  var tolls = List.filled(@variables.size, 0.0)
  tolls[basic] = -sign
  for term in @rows[row].terms { tolls[term.variable] = sign * term.factor }

  @most_with(List.filled(@prices.size, 0.0), tolls[@prices.size..]) < -tolerance
}

// How far the variable has to move to be within its bounds.
fn Variable.shortfall(self) -> F64 { @value.clamp(@low, @high) - @value }

fn Variable.far_bound(self) -> F64 {
  if @value == @low { @high } else { @low }
}

fn Relaxation.worst_row(edit self) -> Size? {
  @work += @rows.size
  var worst: Size? = none, worst_score = 0.0
  for i, row in @rows {
    shortfall = @variables[row.basic].shortfall()
    if shortfall.abs() <= tolerance { continue }

    // This is the steepest edge. On large rounds it takes far fewer steps than the largest
    // shortfall.
    score = shortfall * shortfall / row.weight
    if score > worst_score { (worst, worst_score) = (i, score) }
  }

  worst
}

// Brings a row's basic variable within its bounds, by moving the variables that lose least by it.
// The last of them takes its place. Returns false if they can't move far enough.
fn Relaxation.repair(edit self, row: Size) -> Bool {
  basic = @rows[row].basic
  shortfall = @variables[basic].shortfall()
  target = @variables[basic].value.clamp(@variables[basic].low, @variables[basic].high)
  var helpers = @rows[row].terms.filter(
    term => term.factor.abs() > tolerance and @reach(term) * shortfall > 0.0
  )
  helpers.sort_by(
    term => ((@variables[term.variable].gain / term.factor).abs(), -term.factor.abs())
  )
  @work += @rows[row].terms.size + lookup_work * helpers.size

  var left = shortfall.abs()
  for i, term in helpers {
    left -= @reach(term).abs()
    if left > tolerance { continue }
    for flipped in helpers[..i] {
      @move_to(flipped.variable, @variables[flipped.variable].far_bound())
    }

    step = (target - @variables[basic].value) / term.factor
    @move_to(term.variable, @variables[term.variable].value + step)
    @variables[basic].value = target
    @pivot(row, term)
    return true
  }

  false
}

// How far a row's basic variable would move if this term's variable went to its other bound.
fn Relaxation.reach(self, term: Term) -> F64 {
  variable = @variables[term.variable]
  term.factor * (variable.far_bound() - variable.value)
}

// Moves a variable that isn't basic, and the basic ones that follow from it.
fn Relaxation.move_to(edit self, variable: Size, value: F64) {
  step = value - @variables[variable].value
  if step == 0.0 { return }
  @variables[variable].value = value
  @work += lookup_work * @rows_using[variable].size
  for i in @rows_using[variable] {
    row = @rows[i]
    @variables[row.basic].value += step * row.terms[row.position_of(variable)].factor
  }
}

fn Row.position_of(self, variable: Size) -> Size {
  @terms.partition_point(term => term.variable < variable)
}

// Solves a row for the entering term's variable, and substitutes that wherever it's used.
fn Relaxation.pivot(edit self, row: Size, entering: Term) {
  leaving = @rows[row].basic
  var solved = @rows[row].terms.map(term => Term { ..term, factor: -term.factor / entering.factor })
  solved.insert(@rows[row].position_of(leaving), Term {
    variable: leaving,
    factor: 1.0 / entering.factor,
  })

  solved.retain(term => term.variable != entering.variable)

  gain = replace(edit @variables[entering.variable].gain, 0.0)
  for term in solved { @variables[term.variable].gain += gain * term.factor }

  @variables[entering.variable].is_basic = true
  @variables[leaving].is_basic = false
  for other in replace(edit @rows_using[entering.variable], Set()) {
    if other != row { @substitute(other, entering.variable, solved) }
  }

  @rows[row] = Row(entering.variable, solved)
  @rows_using[leaving].add(row)
}

// Replaces a variable in a row by the terms that it equals.
fn Relaxation.substitute(edit self, row: Size, replaced: Size, equals: [Term]) {
  at = @rows[row].position_of(replaced)
  var base = replace(edit @rows[row].terms, []), merged = List<Term>(), next = 0
  scale = base.remove(at).factor
  merged.reserve(base.size + equals.size)
  for term in equals {
    while next < base.size and base[next].variable < term.variable {
      merged.push(base[next])
      next += 1
    }

    was_used = next < base.size and base[next].variable == term.variable
    var factor = scale * term.factor
    if was_used {
      factor += base[next].factor
      next += 1
    }

    // What's left of two terms that cancel is only a rounding error.
    is_used = factor.abs() > 1e-9 * (scale * term.factor).abs() and factor.abs() > 1e-12
    if is_used { merged.push(Term { variable: term.variable, factor }) }
    if is_used == was_used { continue }
    @work += lookup_work
    edit users = @rows_using[term.variable]
    if is_used { users.add(row) } else { _ = users.swap_remove(row) }
  }

  merged.extend(base[next..])
  @term_count += merged.size - base.size - 1
  @work += base.size + equals.size
  @rows[row] = Row(@rows[row].basic, merged)
}
