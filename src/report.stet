// What's printed for a cam that has passed.
import ./cam { Cam }
import ./curve { Curve }
import ./design { spans_of }
import ./fraction { Fraction, whole }
import ./limits
import ./motion
import ./numerals
import ./peaks
import ./rational { Rational }
import ./shaft
import ./span { full_turn, is_in_turn }
import ./spots { Spot }
import ./statement { Quantity, Rpm, rates, statable }
import ./tiling
import ./turning

pub type Places = Int where 0 <= it <= 100

pub fn pieces(cam: Cam) -> Text {
  var text = "Pieces (u runs from 0 to 1 across each)\n"
  for index, piece in cam.design.pieces {
    text.add("  {piece.name()}: lift = {formula(cam.lifts[index])}\n")
  }

  text
}

fn formula(lift: Curve) -> Text {
  var text = ""
  for power, coefficient in lift.coefficients() {
    if coefficient.is_zero() { continue }
    is_negative = coefficient.sign() < 0
    if not text.is_empty() {
      text.add(if is_negative { " - " } else { " + " })
    } else if is_negative {
      text.add("-")
    }

    text.add(coefficient.abs().as_ratio())
    if power == 1 { text.add(" u") } else if power > 1 { text.add(" u^{power}") }
  }

  if text.is_empty() { "0" } else { text }
}

pub fn turning_points(cam: Cam, places: Places) -> Text {
  points = turning.points(cam.design, cam.lifts, places)
  var text = "Turning points\n"
  if points.is_empty() { text.add("  none, since the pusher never moves\n") }
  for point in points {
    kind = if point.is_top { "top" } else { "bottom" }
    text.add(match point.place {
      :at(angle) => "  {kind} at {angle}: lift {point.lift}\n"
      :resting(from, to) => "  {kind} from {from} to {to}: lift {point.lift}\n"
      :between(low, high) => {
        angles = "{low.decimal(places)} and {high.decimal(places)}"
        "  {kind} between {angles}: lift about {point.lift.decimal(places)}\n"
      }
    })
  }

  text
}

pub fn peak_bounds(cam: Cam, places: Places) -> Text {
  "Peaks, in either direction\n{speed_line(cam, places)}{acceleration_lines(cam, places)}"
}

fn speed_line(cam: Cam, places: Size) -> Text {
  claim states_bound(result, "  speed per degree: at most ", cam, :speed)

  peak_line("  speed per degree: at most ", cam, :speed, places)
}

fn acceleration_lines(cam: Cam, places: Size) -> Text {
  claim if peaks.jumping(cam, cam.lifts.size).size == 0 {
    states_bound(result, "  acceleration per degree^2: at most ", cam, :acceleration)
  } else {
    result.starts_with("  acceleration per degree^2: unbounded") and any second in 0..=result.size {
      states_bound(result.bytes[second..], "    between the jumps: at most ", cam, :acceleration)
    }
  }

  jumps = peaks.speed_jumps(cam).map(angle => "{angle}")
  if jumps.is_empty() {
    return peak_line("  acceleration per degree^2: at most ", cam, :acceleration, places)
  }

  warning = "  acceleration per degree^2: unbounded, since the speed jumps at {jumps.join(", ")}\n"
  between = peak_line("    between the jumps: at most ", cam, :acceleration, places)
  prove (warning.bytes + between.bytes)[warning.size..] == between.bytes
  warning + between
}

fn peak_line(label: Str, cam: Cam, quantity: Quantity, places: Size) -> Text {
  claim states_bound(result, label, cam, quantity)

  peak = peaks.peak(cam, quantity, places)
  bound = peak.bound.decimal(places, :ceiling)
  reached = peak.reached.decimal(places, :floor)
  line = "{label}{bound}, and reaches {reached} near {peak.angle} degrees\n"
  proof if numerals.value(bound) is some(shown) {
    peaks.higher_is_bound(shown, peak.bound.value(), cam, quantity)
    end = label.size + bound.size
    prove line.bytes[end] == ',' and line.bytes[label.size..end] == bound.bytes
  }

  line
}

// The line has the label, and then up to a comma, a number that the quantity never exceeds.
spec fn states_bound(line: [u8], label: [u8], cam: Cam, quantity: Quantity) -> Bool {
  line.starts_with(label) and any end in label.size..line.size {
    line[end] == ','
      and numerals.value(line[label.size..end]) is some(bound)
      and peaks.is_bound(bound, cam, quantity)
  }
}

pub fn at_speed(cam: Cam, rpm: Rpm, places: Places) -> Text {
  var text = "At {rpm} rpm, per second\n"
  for index, piece in cam.design.pieces {
    if piece.shape is :hold { continue }
    text.add("  {piece.name()}\n")
    for quantity in rates {
      text.add("    {quantity}: {range_text(cam, index, quantity, rpm, places)}\n")
    }
  }

  for index, piece in cam.design.pieces {
    quantity = motion.jolt(cam.design, cam.lifts, index) else continue
    text.add("  jolt at {piece.span.start}: the {quantity} jumps\n")
  }

  text + "  {rpm_line(cam)}\n"
}

fn rpm_line(cam: Cam) -> Text {
  claim shaft.offers_rpm(result, cam.design, cam.lifts)
    or (result == "it passes at any rpm"
      and every rpm: Rational { limits.all_hold(cam.design, cam.lifts, rpm) })

  if shaft.has_highest(cam.design, cam.lifts) { return shaft.passing_line(cam.design, cam.lifts) }
  prove every rpm: Rational { limits.all_hold(cam.design, cam.lifts, rpm) } by {
    limits.any_rpm_holds(cam.design, cam.lifts, cam.design.checked_rpm().value(), rpm)
  }

  "it passes at any rpm"
}

fn range_text(cam: Cam, piece: Size, quantity: Quantity, rpm: Rpm, places: Size) -> Text {
  proved require piece < cam.lifts.size

  // It's two numbers with " to " between them, and the quantity never leaves their range.
  claim any end in 0..=result.size - 4 {
    result.bytes[end..end + 4] == " to ".bytes
      and numerals.value(result.bytes[..end]) is some(shown_low)
      and numerals.value(result.bytes[end + 4..]) is some(shown_high)
      and peaks.is_range(shown_low, shown_high, cam, piece, quantity, rpm)
  }

  (low, high) = peaks.range(cam, piece, quantity, rpm, places)
  (first, second) = (low.decimal(places, :floor), high.decimal(places, :ceiling))
  text = "{first} to {second}"
  proof if numerals.value(first) is some(lower) and numerals.value(second) is some(higher) {
    rational.rounding_has_a_side(lower, low.value(), places, :floor)
    rational.rounding_has_a_side(higher, high.value(), places, :ceiling)
    end = first.size
    prove text.bytes[..end] == first.bytes and text.bytes[end + 4..] == second.bytes
  }

  text
}

// A fine step makes a long table, so each line is passed on as it's made. Where a value jumps at a
// joint, the row has the value after it.
pub fn lift_table<E>(cam: Cam, step: Fraction, places: Places, add: fn([u8]) fails E) {
  require step.sign() > 0

  add("Lift table\n")
  add(table_row(["angle", "lift", "speed", "acceleration"], places))

  var angle = whole(0)
  while angle.is_below(whole(full_turn)) {
    add(table_row(["{angle}"] + row_values(cam, angle, places), places))
    angle = angle.add(step)
  }
}

fn row_values(cam: Cam, angle: Fraction, places: Size) -> List<Text> {
  claim result.size == 3
  claim every index, piece in cam.design.pieces {
    if is_in_turn(angle.value()) and piece.span.u_after(angle.value()) is some(u) {
      shows(result[0], cam.motion(index, :position, u), places)
        and shows(result[1], cam.motion(index, :speed, u), places)
        and shows(result[2], cam.motion(index, :acceleration, u), places)
    }
  }

  spot = spots.locate(cam.design, angle)
  proof if is_in_turn(angle.value()) {
    prove every other, piece in cam.design.pieces {
      other == spot.piece or piece.span.u_after(angle.value()) is none
    } by {
      tiling.one_span_goes_on(spans_of(cam.design.pieces), spot.piece, other, angle.value())
    }
  }

  statable.map(quantity => cell(cam, spot, quantity, places))
}

fn cell(cam: Cam, spot: Spot, quantity: Quantity, places: Size) -> Text {
  proved require spot.piece < cam.lifts.size
  claim every u: Rational {
    if spot.is_at(spot.piece, u) { shows(result, cam.motion(spot.piece, quantity, u), places) }
  }

  cam.curve(spot.piece, quantity).at(spot.u).decimal(places)
}

// The text is the number, rounded to the nearest with this many places.
spec fn shows(text: [u8], number: Rational, places: Int) -> Bool {
  numerals.value(text) is some(shown) and any same: Rational {
    same.equals(number) and shown.is_rounding_of(same, places, :half_even)
  }
}

fn table_row(cells: [Text], places: Size) -> Text {
  width = max(places + 6, "acceleration".size)
  var row = "  {cells[0].pad_start(7)}"
  for cell in cells[1..] { row.add("  {cell.pad_start(width)}") }
  row + "\n"
}
