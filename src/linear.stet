// Exact Gaussian elimination, one equation at a time. The rows are sparse, so a ring of pieces
// stays cheap if its equations are added in order around the ring.
import ./fraction { Fraction, whole }

pub data Term { unknown: Size, factor: Fraction }

// The terms add up to the total. They're in order of their unknowns, and no factor is zero.
pub data Equation { terms: List<Term>, total: Fraction }

pub type Outcome =
  | independent
  | implied
  // The labels of the equations that contradict each other. None of them can be left out.
  | conflict(List<Size>)

// What's left of an equation after multiples of earlier pivots were subtracted. Each of those is in
// `subtracted`, under its first unknown, which is lower than this one's.
data Pivot { rest: Equation, label: Size?, subtracted: List<Term> }

// A pivot is stored under its first unknown.
pub type System { pivots: List<Pivot?> }

pub fn System.new(unknown_count: Size) -> System {
  System { pivots: List.filled(unknown_count, none) }
}

// Keeps the equation only if it's independent of those so far.
pub fn System.add(edit self, take equation: Equation, label: Size) -> Outcome {
  reduced = @eliminate(equation, label) else return :independent
  if reduced.rest.total.is_zero() { return :implied }
  :conflict(@sources(reduced.subtracted) + [label])
}

// The same, for an equation that's only tried, and so is left out of any conflict's labels.
pub fn System.add_if_independent(edit self, take equation: Equation) -> Bool {
  @eliminate(equation, none) is none
}

// Keeps the equation as a new pivot, or else returns it with no terms left.
fn System.eliminate(edit self, take equation: Equation, label: Size?) -> Pivot? {
  var reduced = Pivot { rest: equation, label, subtracted: [] }
  while reduced.rest.terms.first() is some(first) {
    unknown = first.unknown
    some(pivot) = @pivots[unknown] else {
      @pivots[unknown] = reduced
      return none
    }

    factor = first.factor.div(pivot.rest.terms[0].factor)
    reduced.rest = reduced.rest.minus(pivot.rest, factor)
    reduced.subtracted.push(Term { unknown, factor })
  }

  reduced
}

pub fn Equation.minus(self, other: Equation, times: Fraction) -> Equation {
  var terms = List<Term>(), next = 0
  for term in other.terms {
    while next < @terms.size and @terms[next].unknown < term.unknown {
      terms.push(@terms[next])
      next += 1
    }

    var factor = term.factor.mul(times).neg()
    if next < @terms.size and @terms[next].unknown == term.unknown {
      factor = factor.add(@terms[next].factor)
      next += 1
    }

    if not factor.is_zero() { terms.push(Term { unknown: term.unknown, factor }) }
  }

  terms.extend(@terms[next..])
  Equation { terms, total: @total.sub(other.total.mul(times)) }
}

// Rewrites a sum of pivots as a sum of the equations that were added, and returns their labels.
// Those are independent, so there's only one such sum, and it needs every one of them.
fn System.sources(self, sum: [Term]) -> List<Size> {
  var weights = List.filled(@pivots.size, whole(0)), labels = List<Size>()
  for term in sum { weights[term.unknown] = term.factor }
  for unknown in reverse 0..@pivots.size {
    weight = weights[unknown]
    if weight.is_zero() { continue }
    pivot = @pivots[unknown] else panic("only pivots are subtracted")
    if pivot.label is some(label) { labels.push(label) }
    for term in pivot.subtracted {
      weights[term.unknown] = weights[term.unknown].sub(weight.mul(term.factor))
    }
  }

  labels.sorted()
}

// How many more independent equations it would take to fix every unknown.
pub fn System.free_count(self) -> Size { @pivots.count(pivot => pivot is none) }

// Whether one of these unknowns can be chosen freely, once all the later ones have been.
pub fn System.has_free(self, first: Size, end: Size) -> Bool {
  @pivots[first..end].any(pivot => pivot is none)
}

// Returns none unless there's just one solution.
pub fn System.solution(self) -> List<Fraction>? {
  var values = List.filled(@pivots.size, whole(0))
  for unknown in reverse 0..@pivots.size {
    some(pivot) = @pivots[unknown] else return none
    var total = pivot.rest.total
    for term in pivot.rest.terms[1..] { total = total.sub(term.factor.mul(values[term.unknown])) }
    values[unknown] = total.div(pivot.rest.terms[0].factor)
  }

  values
}
