// Says how far a quantity goes past a limit, and where, for a refusal.
import ./fraction { Fraction }
import ./samples
import ./stretch { Edge, Stretch }
import ./summit { Search }

// A refusal has this many decimal places, whatever --places is, or more if the excess needs them.
const fewest_places = 6

// Says how far the stretches go below a range, and then above it. It's empty if they stay inside.
pub fn describe_both(stretches: [Stretch], low: Fraction, high: Fraction) -> List<Text> {
  claim result.is_empty()
    == not any each in stretches { each.passes(:low, low) or each.passes(:high, high) }

  describe(stretches, :low, low) + describe(stretches, :high, high)
}

fn describe(stretches: [Stretch], edge: Edge, limit: Fraction) -> List<Text> {
  claim result.is_empty() == not any each in stretches { each.passes(edge, limit) }

  beyond = stretches.filter(each => each.goes_past(edge, limit))
  if beyond.is_empty() { [] } else { [describe_worst(beyond, edge, limit)] }
}

// It uses more decimal places until the excess shows, however little it is.
fn describe_worst(stretches: [Stretch], edge: Edge, limit: Fraction) -> Text {
  claim any stretch in stretches { stretch.passes(edge, limit) }

  var places: Size = fewest_places
  loop {
    search = Search { stretches, edges: [edge], tolerance: samples.tolerance_for(places) }
    worst = search.farthest()
    reached = worst.value.rounded(places, edge.inward)
    if reached.compare(limit) == edge.outward {
      angle = search.peak_angle(worst)
      return "goes {edge.passing} {limit}, and reaches {reached} near {angle} degrees"
    }

    places *= 2
  }
}
