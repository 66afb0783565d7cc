import ./helpers { span_between }

fn complaint(line: Str) -> Text {
  _ = read(line) catch e { return e.reason }
  "accepted"
}

expect read(each("", " \t", "# move 0 90")) is none
expect read("travel -1 40  # mm") == :travel(Travel { low: whole(-1), high: whole(40) })
expect read("move 0 120") == :piece(span_between(0, 120), :move(none))
expect read("move 0 360 degree 4") == :piece(span_between(0, 360), :move(4))
expect read("joint 360 C2") == :joint(whole(0), 2)
expect read("joints C1") == :other_joints(1)

test "a piece may run on through 360" {
  expect read("hold 300 30") == :piece(span_between(300, 30), :hold)
  expect read("hold 300 0") == :piece(span_between(300, 360), :hold)
  expect read("hold 360 30") == :piece(span_between(0, 30), :hold)
}

test "one line may state several quantities" {
  targets: List<Target> = [
    Target { quantity: :position, value: whole(20) },
    Target { quantity: :speed, value: fraction.ratio(1, 4) },
  ]
  expect read("after 90 position 20 speed 0.25") == :conditions(:after, whole(90), targets)
}

test "a mistake is explained" {
  expect complaint("hold 0") == "expected hold FROM TO"
  expect complaint("dwell 0 90").starts_with("expected a line that begins with travel")
  expect complaint("hold 0 361") == `expected an angle from 0 to 360, but found "361"`
  expect complaint("at -1 speed 0") == `expected an angle from 0 to 360, but found "-1"`
  expect complaint(each("hold 90 90", "hold 360 0")) == "the piece has no length"
  expect complaint("travel 40 0") == "the travel's low end has to come first"
  expect complaint("travel 0 4O") == `expected a number such as 12, -0.375 or 100/3, but found "4O"`
  expect complaint("move 0 9 degree -1") == `expected a degree from 0 to 100, but found "-1"`
  expect complaint("joints 2") == `expected a smoothness such as C0, C1 or C2, but found "2"`
  expect complaint("at 9 lift 2") == `expected position, speed or acceleration, but found "lift"`
  expect complaint(each("at", "at 9", "at 9 speed", "at 9 speed 1 position"))
    == "expected at ANGLE QUANTITY VALUE, as in at 90 position 20"
}

test "an rpm is above 0" {
  expect read("rpm 100/3") == :rpm(fraction.ratio(100, 3))
  expect complaint("rpm 0") == `expected an rpm above 0, but found "0"`
  expect complaint("rpm -90") == `expected an rpm above 0, but found "-90"`
  expect complaint(each("rpm", "rpm 90 100")) == "expected rpm N, as in rpm 90"
}

expect complaint("at 9 jerk 0") == `expected position, speed or acceleration, but found "jerk"`

test "a limit covers the whole turn, or angles that are written like a piece's" {
  range = Range { quantity: :jerk, low: whole(-1), high: whole(0) }
  expect read("limit jerk -1 0") == :limit(range, span_between(0, 360))
  expect read("limit jerk -1 0 from 0 to 360") == :limit(range, span_between(0, 360))
  expect read("limit jerk -1 0 from 300 to 30") == :limit(range, span_between(300, 30))
}

test "a mistake in a limit is explained" {
  expect complaint(each("limit speed 0", "limit speed 0 1 from 9", "limit speed 0 1 9 to 10"))
    == "expected limit QUANTITY LOW HIGH, or limit QUANTITY LOW HIGH from A to B"
  expect complaint("limit lift 0 1")
    == `expected position, speed, acceleration or jerk, but found "lift"`
  expect complaint("limit position 2 1") == "the limit's low end has to come first"
  expect complaint("limit speed 0 1 from 90 to 90") == "the limit has no length"
  expect complaint("limit speed 0 1 from 0 to 361")
    == `expected an angle from 0 to 360, but found "361"`
}

test "only a range of position may leave out 0" {
  (quantity, range) = (each("speed", "acceleration", "jerk"), each("1 2", "-2 -1", "1 1"))
  expect complaint("limit position {range}") == "accepted"
  expect complaint("limit {quantity} {range}")
    == "a limit on {quantity} has to permit 0, since the machine starts from rest"
}

test "the angle after mirror is written like a joint's" {
  expect read("move 180 270 mirror {each(0, 360)}")
    == :piece(span_between(180, 270), :mirror(whole(0)))
  expect read("move 300 40 mirror 100/3")
    == :piece(span_between(300, 40), :mirror(fraction.ratio(100, 3)))
  expect complaint("move 0 90 mirror 361") == `expected an angle from 0 to 360, but found "361"`
}

test "a mirror has an angle and no degree, and isn't a hold" {
  expect complaint("move 0 90 {each("mirror", "mirror 90 degree 5", "degree 5 mirror 90")}")
    == "expected move FROM TO mirror ANGLE, with no degree"
  expect complaint("hold 0 90 mirror 90") == "expected hold FROM TO"
  expect complaint("move 0") == "expected move FROM TO, or move FROM TO degree N"
}
