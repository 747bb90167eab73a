// Finds the most that some yes-or-no choices could earn within linear limits, if each choice could
// be taken in part. It uses the dual simplex method, which needs only a few more steps after a
// choice is fixed or released.

pub data Term { variable: Size, factor: F64 }

// The terms are in order of their variables, and each variable is a choice.
pub data Limit { terms: List<Term>, at_most: F64 }

// A variable is a choice, or what's unused of a limit. A basic one follows from the others by its
// row. Each of the others is at the bound where it earns most, and earns `gain` as it rises by 1.
data Variable { low: F64 = 0.0, high: F64, value: F64, gain: F64, is_basic: Bool }

// `basic` rises by each term's factor as that term's variable rises by 1.
data Row { basic: Size, terms: List<Term> }

// Differences below this are rounding errors.
pub const tolerance = 1e-7

// This keeps the rows within about 64 MB.
const max_terms = 4_000_000

// `work` counts the terms and rows that have been visited, and so stands in for time.
pub type Relaxation {
  prices: List<F64>,
  variables: List<Variable>,
  rows: List<Row>,
  term_count: Int,
  pub readonly work: Int = 0,
}

pub type Verdict = solved | impossible | gave_up

// It starts with every choice taken, and no price may be below 0.
pub fn Relaxation.new(prices: [F64], limits: [Limit]) -> Relaxation {
  var variables = prices.map(gain => Variable { high: 1.0, value: 1.0, gain, is_basic: false })
  var rows = List<Row>()
  for limit in limits {
    terms = limit.terms.map(term => Term { ..term, factor: -term.factor })
    unused = limit.at_most + terms.sum(term => term.factor)
    rows.push(Row { basic: variables.size, terms })
    variables.push(Variable { high: F64.infinity(), value: unused, gain: 0.0, is_basic: true })
  }

  Relaxation { prices, variables, rows, term_count: rows.sum(row => row.terms.size) }
}

// How much of a choice is taken, from 0 to 1.
pub fn Relaxation.share(self, choice: Size) -> F64 { @variables[choice].value }

pub fn Relaxation.earnings(self) -> F64 {
  var total = 0.0
  for choice, price in @prices { total += price * @share(choice) }

  total
}

pub fn Relaxation.fix(edit self, choice: Size, is_taken: Bool) {
  share = if is_taken { 1.0 } else { 0.0 }
  @set_bounds(choice, share, share)
}

pub fn Relaxation.release(edit self, choice: Size) { @set_bounds(choice, 0.0, 1.0) }

fn Relaxation.set_bounds(edit self, choice: Size, low: F64, high: F64) {
  @variables[choice].low = low
  @variables[choice].high = high
  if @variables[choice].is_basic { return }
  @move_to(choice, if @variables[choice].gain > 0.0 { high } else { low })
}

pub fn Relaxation.solve(edit self, max_work: Int) -> Verdict {
  loop {
    if @work > max_work or @term_count > max_terms { return :gave_up }
    row = @worst_row() else return :solved
    if not @repair(row) { return :impossible }
  }
}

// How far the variable has to move to be within its bounds.
fn Variable.shortfall(self) -> F64 { @value.clamp(@low, @high) - @value }

fn Variable.far_bound(self) -> F64 {
  if @value == @low { @high } else { @low }
}

fn Relaxation.worst_row(edit self) -> Size? {
  @work += @rows.size
  var worst: Size? = none, worst_score = 0.0
  for i, row in @rows {
    shortfall = @variables[row.basic].shortfall()
    if shortfall.abs() <= tolerance { continue }

    // Short rows go first, since they cause less fill-in.
    score = shortfall * shortfall / F64(row.terms.size + 1)
    if score > worst_score { (worst, worst_score) = (i, score) }
  }

  worst
}

// Brings a row's basic variable within its bounds, by moving the variables that lose least by it.
// The last of them takes its place. Returns false if they can't move far enough.
fn Relaxation.repair(edit self, row: Size) -> Bool {
  basic = @rows[row].basic
  shortfall = @variables[basic].shortfall()
  target = @variables[basic].value.clamp(@variables[basic].low, @variables[basic].high)
  var helpers = @rows[row].terms.filter(term => @reach(term) * shortfall > 0.0)
  helpers.sort_by(
    term => ((@variables[term.variable].gain / term.factor).abs(), -term.factor.abs())
  )
  @work += @rows[row].terms.size + 10 * helpers.size

  var left = shortfall.abs()
  for i, term in helpers {
    left -= @reach(term).abs()
    if left > tolerance { continue }
    for flipped in helpers[..i] {
      @move_to(flipped.variable, @variables[flipped.variable].far_bound())
    }

    step = (target - @variables[basic].value) / term.factor
    @move_to(term.variable, @variables[term.variable].value + step)
    @variables[basic].value = target
    @pivot(row, term)
    return true
  }

  false
}

// How far a row's basic variable would move if this term's variable went to its other bound.
fn Relaxation.reach(self, term: Term) -> F64 {
  variable = @variables[term.variable]
  term.factor * (variable.far_bound() - variable.value)
}

// Moves a variable that isn't basic, and the basic ones that follow from it.
fn Relaxation.move_to(edit self, variable: Size, value: F64) {
  step = value - @variables[variable].value
  if step == 0.0 { return }
  @variables[variable].value = value
  @work += 4 * @rows.size
  for row in @rows {
    if row.find(variable) is some(at) { @variables[row.basic].value += step * row.terms[at].factor }
  }
}

fn Row.find(self, variable: Size) -> Size? {
  at = @terms.partition_point(term => term.variable < variable)
  if @terms.get(at)?.variable == some(variable) { at } else { none }
}

// Solves a row for the entering term's variable, and substitutes that wherever the variable is
// used.
fn Relaxation.pivot(edit self, row: Size, entering: Term) {
  leaving = @rows[row].basic
  others = @rows[row].terms.filter(term => term.variable != entering.variable)
  solved = add_scaled(
    [Term { variable: leaving, factor: 1.0 / entering.factor }],
    others,
    -1.0 / entering.factor,
  )

  gain = replace(edit @variables[entering.variable].gain, 0.0)
  for term in solved { @variables[term.variable].gain += gain * term.factor }

  @variables[entering.variable].is_basic = true
  @variables[leaving].is_basic = false
  @rows[row] = Row { basic: entering.variable, terms: solved }
  @work += 4 * @rows.size
  for edit other in @rows {
    at = other.find(entering.variable) else continue
    @term_count -= other.terms.size
    factor = other.terms.remove(at).factor
    other.terms = add_scaled(other.terms, solved, factor)
    @term_count += other.terms.size
    @work += other.terms.size + solved.size
  }
}

// Returns `base + scale * added`, without the terms that cancel.
fn add_scaled(base: [Term], added: [Term], scale: F64) -> List<Term> {
  var sum = List<Term>(), next = 0
  sum.reserve(base.size + added.size)
  for term in added {
    while next < base.size and base[next].variable < term.variable {
      sum.push(base[next])
      next += 1
    }

    var factor = scale * term.factor
    if next < base.size and base[next].variable == term.variable {
      factor += base[next].factor
      next += 1
    }

    if factor.abs() > tolerance { sum.push(Term { variable: term.variable, factor }) }
  }

  sum.extend(base[next..])
  sum
}
