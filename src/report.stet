// What's printed for a cam that has passed.
import ./cam { Cam }
import ./curve { Curve }
import ./turning

pub fn pieces(cam: Cam) -> Text {
  var text = "Pieces (u runs from 0 to 1 across each)\n"
  for index, piece in cam.design.pieces {
    text.add("  {piece.name()}: lift = {formula(cam.lifts[index])}\n")
  }

  text
}

fn formula(lift: Curve) -> Text {
  var text = ""
  for power, coefficient in lift.coefficients() {
    if coefficient.is_zero() { continue }
    is_negative = coefficient.sign() < 0
    if not text.is_empty() {
      text.add(if is_negative { " - " } else { " + " })
    } else if is_negative {
      text.add("-")
    }

    text.add(coefficient.abs().as_ratio())
    if power == 1 { text.add(" u") } else if power > 1 { text.add(" u^{power}") }
  }

  if text.is_empty() { "0" } else { text }
}

pub fn turning_points(cam: Cam, places: Size) -> Text {
  points = turning.points(cam.design, cam.lifts, places)
  var text = "Turning points\n"
  if points.is_empty() { text.add("  none, since the pusher never moves\n") }
  for point in points {
    kind = if point.is_top { "top" } else { "bottom" }
    text.add(match point.place {
      :at(angle) => "  {kind} at {angle}: lift {point.lift}\n"
      :resting(from, to) => "  {kind} from {from} to {to}: lift {point.lift}\n"
      :between(low, high) => {
        angles = "{low.decimal(places)} and {high.decimal(places)}"
        "  {kind} between {angles}: lift about {point.lift.decimal(places)}\n"
      }
    })
  }

  text
}
