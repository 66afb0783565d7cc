import server/scenarios
import ./fraction { ratio }
import ./helpers { Hour, cam_from, mirrored_pusher_with, pusher_with, reasons_from, refused, run }
import ./report
import ./statement { Quantity }

fn reasons(text: Str) -> List<Text> { reasons_from(() => cam_from(text)) }

// The rpm after "up to", from the report or the refusal.
fn offered(text: Str) -> Text? {
  last = reasons(text).last() else {
    cam = cam_from(text) catch _ { panic("it passed") }
    return rpm_in(report.at_speed(cam, cam.design.checked_rpm(), 0).trim())
  }

  rpm_in(last)
}

fn rpm_in(text: Str) -> Text? {
  (try text.cut_text("it passes at up to ").1).trim_suffix(" rpm")
}

fn smooth(lines: Str) -> Text? { offered(pusher_with("rpm {each(1, 1000)}\n{lines}")) }

fn passes(text: Str, rpm: Fraction) -> Bool { reasons("{text}rpm {rpm}").is_empty() }

test "a refusal ends with the highest rpm that would pass" with scenarios {
  expect run(pusher_with("rpm 100\nlimit acceleration -4000 6000 from 0 to 120")) == refused("""
    limit: line 13: the acceleration goes below -4000, and reaches -5773.502691 near 94.641 degrees
    it passes at up to 83.235 rpm
    """)
}

test "the tightest limit decides, whatever the design's own rpm is" {
  expect smooth("limit speed -400 400\nlimit acceleration -5000 6000") == "93.060"
  expect smooth("limit jerk -27337.5 999999\nlimit speed -400 400") == "45.000"
}

test "an rpm that only touches a limit passes, and one that's a hair too fast doesn't" {
  expect smooth("limit speed -337.5 337.5") == "90.000"
  expect smooth("limit speed -337.49999999999999999999 400") == "89.999"
  expect smooth("limit acceleration -4676.537180435969 9000") == "90.000"
  expect smooth("limit acceleration -4676.537180435968 9000") == "89.999"
}

test "a huge rpm is exact too" {
  expect smooth("limit acceleration 0 1{"0".repeat(40)} from 0 to 50")
    == "131607401295249246081.921"
}

test "an rpm below 0.001 gets more places, since 0 isn't one" {
  expect smooth("limit speed -0.00375 1") == "0.001"
  expect smooth("limit speed -0.001 1") == "0.000266"
  expect smooth("limit speed -0.000000001 1") == "0.000000000266"
}

test "a highest rpm below 0.001 keeps its extra places" with scenarios {
  ended = run(mirrored_pusher_with("rpm 90\nlimit speed -0.001 0.001"))
  expect ended.exit_code == 1 and ended.stderr.ends_with("\nit passes at up to 0.000266 rpm\n")
}

test "nothing limits the rpm where the limited values are all 0" {
  expect smooth(each("", "limit position 0 40", "limit acceleration -1 1 from 120 to 180")) is none
}

test "one side of a joint is enough to limit it" {
  expect smooth("limit jerk -218700 218700 from 120 to 179") == "90.000"
}

test "no rpm is offered for what a slower shaft wouldn't mend" {
  fault = each(
    "at 60 position 39",
    "limit position 0 39",
    "limit speed 0 400",
    "limit acceleration -9000 0",
    "joint 0 C1\nlimit jerk -1 1",
  )
  expect offered(pusher_with("rpm 90\nlimit speed -300 300\n{fault}")) is none
}

type Smoothness = Int where 0 <= it <= 3
data Drawn { quantity: Quantity, below: u8, above: u8, from: Hour, to: Hour }
type Few = List<Drawn> where it.size <= 3

test "the design passes at the rpm that's offered and at slower ones, and not at the next" (
  smoothness: Smoothness,
  drawn: Few,
) {
  var text = pusher_with("", joints: "C{smoothness}")
  for limit in drawn {
    angles = if limit.from == limit.to { "" } else { "from {30 * limit.from} to {30 * limit.to}" }
    text.add("limit {limit.quantity} -{limit.below} {limit.above} {angles}\n")
  }

  some(written) = offered("{text}rpm 10") else {
    expect passes(text, ratio(1, 1_000_000)) == passes(text, whole(1_000_000))
    return
  }

  rpm = fraction.parse(written) else panic("it's a number")
  expect passes(text, rpm) and passes(text, rpm.mul(ratio(2, 3)))
  expect not passes(text, rpm.add(last_place(3)))
}
