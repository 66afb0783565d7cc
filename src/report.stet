// What's printed for a cam that has passed.
import ./cam { Cam }
import ./curve { Curve }
import ./fraction { Fraction, whole }
import ./peaks { Peak }
import ./statement { Quantity, full_turn, wrapped }
import ./turning

pub fn pieces(cam: Cam) -> Text {
  var text = "Pieces (u runs from 0 to 1 across each)\n"
  for index, piece in cam.design.pieces {
    text.add("  {piece.name()}: lift = {formula(cam.lifts[index])}\n")
  }

  text
}

fn formula(lift: Curve) -> Text {
  var text = ""
  for power, coefficient in lift.coefficients() {
    if coefficient.is_zero() { continue }
    is_negative = coefficient.sign() < 0
    if not text.is_empty() {
      text.add(if is_negative { " - " } else { " + " })
    } else if is_negative {
      text.add("-")
    }

    text.add(coefficient.abs().as_ratio())
    if power == 1 { text.add(" u") } else if power > 1 { text.add(" u^{power}") }
  }

  if text.is_empty() { "0" } else { text }
}

pub fn turning_points(cam: Cam, places: Size) -> Text {
  points = turning.points(cam.design, cam.lifts, places)
  var text = "Turning points\n"
  if points.is_empty() { text.add("  none, since the pusher never moves\n") }
  for point in points {
    kind = if point.is_top { "top" } else { "bottom" }
    text.add(match point.place {
      :at(angle) => "  {kind} at {angle}: lift {point.lift}\n"
      :resting(from, to) => "  {kind} from {from} to {to}: lift {point.lift}\n"
      :between(low, high) => {
        angles = "{low.decimal(places)} and {high.decimal(places)}"
        "  {kind} between {angles}: lift about {point.lift.decimal(places)}\n"
      }
    })
  }

  text
}

pub fn peak_bounds(cam: Cam, places: Size) -> Text {
  speed = describe(peaks.peak(cam, :speed, places), places)
  acceleration = describe(peaks.peak(cam, :acceleration, places), places)
  var text = "Peaks, in either direction\n  speed per degree: {speed}\n"
  jumps = peaks.speed_jumps(cam).map(angle => "{angle}")
  if jumps.is_empty() {
    text.add("  acceleration per degree^2: {acceleration}\n")
  } else {
    text.add(
      "  acceleration per degree^2: unbounded, since the speed jumps at {jumps.join(", ")}\n"
    )
    text.add("    between the jumps: {acceleration}\n")
  }

  text
}

fn describe(peak: Peak, places: Size) -> Text {
  angle = wrapped(peak.angle.rounded(3, :half_even))
  reached = peak.reached.decimal(places, :floor)
  "at most {peak.bound.decimal(places, :ceiling)}, and reaches {reached} near {angle} degrees"
}

// A fine step makes a long table, so each line is passed on as it's made. Where a value jumps at a
// joint, the row has the value after it.
pub fn lift_table<E>(cam: Cam, step: Fraction, places: Size, add: fn([u8]) fails E) {
  require step.sign() > 0

  curves = List.filled_by(
    cam.lifts.size,
    index => Quantity.all.map(quantity => cam.curve(index, quantity)),
  )
  add("Lift table\n")
  add(table_row(["angle", "lift", "speed", "acceleration"], places))

  var angle = whole(0)
  while angle.is_below(whole(full_turn)) {
    spot = cam.design.locate(angle)
    values = curves[spot.piece].map(curve => curve.at(spot.u).decimal(places))
    add(table_row(["{angle}"] + values, places))
    angle = angle.add(step)
  }
}

fn table_row(cells: [Text], places: Size) -> Text {
  width = max(places + 6, "acceleration".size)
  var row = "  {cells[0].pad_start(7)}"
  for cell in cells[1..] { row.add("  {cell.pad_start(width)}") }
  row + "\n"
}
