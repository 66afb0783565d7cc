// Says how far a quantity goes past a limit, and where, for a refusal.
import ./fraction { Fraction }
import ./samples
import ./stretch { Edge, Stretch }
import ./summit { Search }

// A refusal has this many decimal places, whatever --places is, or more if the excess needs them.
const fewest_places = 6

// It's none unless one of the stretches goes past the limit.
pub fn describe(stretches: [Stretch], edge: Edge, limit: Fraction) -> Text? {
  claim (result is none) == not any each in stretches { each.passes(edge, limit) }

  beyond = stretches.filter(each => each.goes_past(edge, limit))
  if beyond.is_empty() { none } else { describe_worst(beyond, edge, limit) }
}

// It uses more decimal places until the excess shows, however little it is.
fn describe_worst(stretches: [Stretch], edge: Edge, limit: Fraction) -> Text {
  claim any stretch in stretches { stretch.passes(edge, limit) }

  var places: Size = fewest_places
  loop {
    search = Search { stretches, edges: [edge], tolerance: samples.tolerance_for(places) }
    worst = search.farthest()
    reached = worst.value.rounded(places, edge.inward)
    if reached.compare(limit) == edge.outward {
      angle = search.peak_angle(worst)
      return "goes {edge.passing} {limit}, and reaches {reached} near {angle} degrees"
    }

    places *= 2
  }
}
