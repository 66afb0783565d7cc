// Finds a peak: first a sample that's nearly as far out, and then the peak's own angle. The sample
// can be degrees from the peak, or on a lower one, if the curve is flat or its values are small.
import ./fraction { Fraction, last_place, whole }
import ./roots { Crossing }
import ./samples
import ./span { full_turn, wrapped }
import ./stretch { Edge, Stretch }

// A peak's angle is found to this many places, and then rounded to that many.
const found_places = 6
const shown_places = 3

// Each round of the search knows the peaks' heights to this many more places.
const places_per_round = 3

// Peaks tie if they still can't be told apart at this place of their size. So those that differ by
// a billionth never do.
const tie_places = 10

// A search for where some stretches go farthest toward any of the edges. Neither list is empty.
pub data Search { stretches: [Stretch], edges: List<Edge>, tolerance: Fraction }

// A value that's really taken, at an angle that may be past 360.
pub data Reach { edge: Edge, value: Fraction, angle: Fraction }

pub fn Reach.height(self) -> Fraction { @edge.height(@value) }

// A sample that's within the tolerance of the peak. Of samples that go equally far, it's the one on
// the earliest stretch, and then the one toward the earliest of the edges.
pub fn Search.farthest(self) -> Reach {
  claim any stretch in @stretches { stretch.takes(result.value) }

  var best: Reach? = none
  for stretch in @stretches {
    (lowest, highest) = samples.extremes(stretch.curve, @tolerance, stretch.from, stretch.to)
    for edge in @edges {
      sample = if edge is :low { lowest } else { highest }
      if best is not some(earlier) or earlier.height().is_below(edge.height(sample.value)) {
        best = Reach { edge, value: sample.value, angle: stretch.span.angle_at(sample.u) }
      }
    }
  }

  best else panic("a search has a stretch and an edge")
}

// The peak's own angle, rounded. No stretch may end farther out than the sample, as none does for
// the one from `farthest`.
//
// Peaks tie if they differ by less than the tolerance and a billionth of their size, and then the
// one that's nearest to the sample is chosen. It always gets as far as the sample.
pub fn Search.peak_angle(self, sample: Reach) -> Fraction {
  sampled = sample.height()
  var summits = find_all(@stretches, @edges), error = copy @tolerance
  loop {
    error = error.mul(last_place(places_per_round))
    var highest = copy sampled
    for edit summit in summits {
      summit.narrow_to(error)
      if highest.is_below(summit.height) { highest = summit.height }
    }

    summits.retain(summit => not summit.height.add(error).is_below(highest))
    if highest == sampled and not summits.any(summit => summit.goes_past(sampled)) {
      return rounded(sample.angle)
    }

    // No error is a billionth of 0, so peaks there have to be shown to be exactly equal.
    are_tied = error.is_below(highest.abs().mul(last_place(tie_places)))
      or summits.all(summit => summit.crossing.is_root_of(summit.stretch.curve.numerator))
    summits.sort_with((a, b) => a.distance_to(sample.angle).is_below(b.distance_to(sample.angle)))
    edit nearest = summits[0]
    if are_tied and not nearest.height.is_below(sampled) {
      nearest.crossing.narrow_to(last_place(found_places).div(nearest.stretch.span.length))
      return rounded(nearest.angle())
    }
  }
}

fn rounded(angle: Fraction) -> Fraction { wrapped(angle.rounded(shown_places, :half_even)) }

// Where a stretch stops going toward an edge, and turns back. `height` is how far it's been seen to
// go there, once it's been narrowed.
type Summit { stretch: read Stretch, edge: Edge, crossing: Crossing, height: Fraction = whole(0) }

fn find_all(stretches: [Stretch], edges: [Edge]) -> List<Summit> {
  var summits = List<Summit>()
  for stretch in stretches {
    var crossings = roots.crossings(stretch.curve.numerator.derivative(), stretch.from, stretch.to)
    for edit crossing in crossings {
      edge = edges.first_where(each => each.outward == crossing.sign_before) else continue
      keep_to_one_side(edit crossing, stretch.from)
      keep_to_one_side(edit crossing, stretch.to)
      if crossing.low.is_below(stretch.from) or stretch.to.is_below(crossing.high) { continue }
      summits.push(Summit { stretch, edge, crossing })
    }
  }

  summits
}

fn keep_to_one_side(edit crossing: Crossing, u: Fraction) {
  if crossing.low.is_below(u) and u.is_below(crossing.high) { crossing.split_at(u) }
}

// Afterward, the peak is no more than `error` beyond `height`.
fn Summit.narrow_to(edit self, error: Fraction) {
  @crossing.narrow_to(error.div(samples.steepest(@stretch.curve)))
  @height = @edge.height(@stretch.curve.at(@crossing.middle()))
}

fn Summit.goes_past(self, height: Fraction) -> Bool {
  bracket = Stretch { ..@stretch, from: @crossing.low, to: @crossing.high }
  bracket.goes_past(@edge, @edge.height(height))
}

fn Summit.angle(self) -> Fraction { @stretch.span.angle_at(@crossing.middle()) }

// The shorter way around.
fn Summit.distance_to(self, angle: Fraction) -> Fraction {
  forward = wrapped(@angle().sub(angle).abs())
  backward = whole(full_turn).sub(forward)
  if backward.is_below(forward) { backward } else { forward }
}
