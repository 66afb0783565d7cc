// Finds the angle of a peak. A sample whose value is close to a peak's can still be degrees from
// it, or on a lower peak, if the curve is flat or its values are small.
import ./fraction { Fraction, last_place, whole }
import ./roots { Crossing }
import ./samples
import ./span { full_turn, wrapped }
import ./stretch { Edge, Stretch }

// Where a stretch stops going toward an edge, and turns back. `height` is how far it's been seen to
// go there, once it's been narrowed.
type Summit { stretch: read Stretch, edge: Edge, crossing: Crossing, height: Fraction = whole(0) }

// A value as a distance toward the edge, or that distance as a value again.
pub fn toward(edge: Edge, value: Fraction) -> Fraction { value.mul(whole(edge.outward)) }

// The angle where the stretches go farthest toward any of the edges, rounded to three places.
//
// They get as far as `sampled` at `sample_angle`, and no farther at any of their ends. Peaks tie if
// they differ by less than the tolerance and a billionth of their size, and then the one that's
// nearest to the sample is chosen. It always gets as far as the sample.
pub fn angle(
  stretches: [Stretch],
  edges: [Edge],
  sampled: Fraction,
  sample_angle: Fraction,
  tolerance: Fraction,
) -> Fraction {
  var summits = find_all(stretches, edges), error = copy tolerance
  loop {
    error = error.mul(last_place(3))
    var highest = copy sampled
    for edit summit in summits {
      summit.narrow_to(error)
      if highest.is_below(summit.height) { highest = summit.height }
    }

    summits.retain(summit => not summit.height.add(error).is_below(highest))
    if highest == sampled and not summits.any(summit => summit.goes_past(sampled)) {
      return rounded(sample_angle)
    }

    // No error is a billionth of 0, so peaks there have to be shown to be exactly equal.
    are_tied = error.is_below(highest.abs().mul(last_place(10)))
      or summits.all(summit => summit.crossing.is_root_of(summit.stretch.curve.numerator))
    summits.sort_with((a, b) => a.distance_to(sample_angle).is_below(b.distance_to(sample_angle)))
    edit nearest = summits[0]
    if are_tied and not nearest.height.is_below(sampled) {
      nearest.crossing.narrow_to(last_place(6).div(nearest.stretch.span.length))
      return rounded(nearest.angle())
    }
  }
}

fn rounded(angle: Fraction) -> Fraction { wrapped(angle.rounded(3, :half_even)) }

fn find_all(stretches: [Stretch], edges: [Edge]) -> List<Summit> {
  var summits = List<Summit>()
  for stretch in stretches {
    var crossings = roots.crossings(stretch.curve.numerator.derivative(), stretch.from, stretch.to)
    for edit crossing in crossings {
      edge = edges.first_where(each => each.outward == crossing.sign_before) else continue
      keep_to_one_side(edit crossing, stretch.from)
      keep_to_one_side(edit crossing, stretch.to)
      if crossing.low.is_below(stretch.from) or stretch.to.is_below(crossing.high) { continue }
      summits.push(Summit { stretch, edge, crossing })
    }
  }

  summits
}

fn keep_to_one_side(edit crossing: Crossing, u: Fraction) {
  if crossing.low.is_below(u) and u.is_below(crossing.high) { crossing.split_at(u) }
}

// Afterward, the peak is no more than `error` beyond `height`.
fn Summit.narrow_to(edit self, error: Fraction) {
  @crossing.narrow_to(error.div(samples.steepest(@stretch.curve)))
  @height = toward(@edge, @stretch.curve.at(@crossing.middle()))
}

fn Summit.goes_past(self, height: Fraction) -> Bool {
  bracket = Stretch { ..@stretch, from: @crossing.low, to: @crossing.high }
  bracket.goes_past(@edge, toward(@edge, height))
}

fn Summit.angle(self) -> Fraction { @stretch.span.angle_at(@crossing.middle()) }

// The shorter way around.
fn Summit.distance_to(self, angle: Fraction) -> Fraction {
  forward = wrapped(@angle().sub(angle).abs())
  backward = whole(full_turn).sub(forward)
  if backward.is_below(forward) { backward } else { forward }
}
