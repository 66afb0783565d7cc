// What's printed for a cam that has passed.
import ./cam { Cam }
import ./curve { Curve }

pub fn pieces(cam: Cam) -> Text {
  var text = "Pieces (u runs from 0 to 1 across each)\n"
  for index, piece in cam.design.pieces {
    text.add("  {piece.name()}: lift = {formula(cam.lifts[index])}\n")
  }

  text
}

fn formula(lift: Curve) -> Text {
  var text = ""
  for power, coefficient in lift.coefficients() {
    if coefficient.is_zero() { continue }
    is_negative = coefficient.sign() < 0
    if not text.is_empty() {
      text.add(if is_negative { " - " } else { " + " })
    } else if is_negative {
      text.add("-")
    }

    text.add(coefficient.abs().as_ratio())
    if power == 1 { text.add(" u") } else if power > 1 { text.add(" u^{power}") }
  }

  if text.is_empty() { "0" } else { text }
}
