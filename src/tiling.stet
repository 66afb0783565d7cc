// What it means for spans to tile the turn: to cover it just once. Only claims use this.
import ./rational { Rational }
import ./span { Span, a_turn_after, is_in_turn, u_runs_from_0_to_1 }

// Each span stops just where the next one starts, and the last a turn after the first one's start.
pub spec fn covers_turn(spans: [Span]) -> Bool {
  spans.size > 0 and every index, span in spans { span.stop().equals(next_start(spans, index)) }
}

pub spec fn has_no_overlap(spans: [Span]) -> Bool {
  every index, span in spans { span.stop().is_at_most(next_start(spans, index)) }
}

// A span stops short of the next one only if an overlap somewhere else may fill the gap.
pub spec fn meets_next(spans: [Span], index: Int) -> Bool {
  require 0 <= index < spans.size

  (stop, next) = (spans[index].stop(), next_start(spans, index))
  stop.is_at_most(next) and (next.is_at_most(stop) or not has_no_overlap(spans))
}

pub spec fn next_start(spans: [Span], index: Int) -> Rational {
  require 0 <= index < spans.size

  if index + 1 < spans.size {
    spans[index + 1].start.value()
  } else {
    a_turn_after(spans[0].start.value())
  }
}

// The span that stops where this one starts.
pub spec fn previous(spans: [Span], index: Int) -> Int {
  if index == 0 { spans.size - 1 } else { index - 1 }
}

pub proof fn spans_are_in_order(spans: [Span], earlier: Int, later: Int) {
  decreases later
  require has_no_overlap(spans), 0 <= earlier < spans.size, 0 <= later < spans.size
  claim if earlier < later {
    next_start(spans, earlier).is_at_most(spans[later].start.value())
  }

  if earlier + 1 < later { spans_are_in_order(spans, earlier, later - 1) }
}

pub proof fn angle_is_in_order(spans: [Span], index: Int, angle: Rational, other: Int) {
  require has_no_overlap(spans), 0 <= index < spans.size, 0 <= other < spans.size
  require angle.is_between(spans[index].start.value(), spans[index].stop())
  claim if index < other { angle.is_at_most(spans[other].start.value()) }
  claim if other <= index { spans[other].start.value().is_at_most(angle) }

  spans_are_in_order(spans, index, other)
  spans_are_in_order(spans, other, index)
}

pub proof fn spans_are_within_a_turn(spans: [Span], index: Int) {
  require has_no_overlap(spans), 0 <= index < spans.size
  claim spans[0].start.value().is_at_most(spans[index].start.value())
  claim next_start(spans, index).is_at_most(a_turn_after(spans[0].start.value()))

  spans_are_in_order(spans, 0, index)
}

pub proof fn meeting_spans_cover_turn(spans: [Span]) {
  require spans.size > 0, every index in 0..spans.size { meets_next(spans, index) }
  claim covers_turn(spans)
}

// An angle is on the last span that has started by then, or else on the one that runs through 360.
pub proof fn last_started_has_angle(spans: [Span], started: Int, angle: Rational) {
  require covers_turn(spans), is_in_turn(angle), 0 <= started <= spans.size
  require started == 0 or spans[started - 1].start.value().is_at_most(angle)
  require started == spans.size or angle.is_below(spans[started].start.value())
  claim spans[previous(spans, started)].u_after(angle) is not none

  index = previous(spans, started)
  prove spans[index].stop().equals(next_start(spans, index))
  prove is_in_turn(spans[0].start.value())
  spans_are_within_a_turn(spans, index)
}

pub proof fn one_span_goes_on(spans: [Span], index: Int, other: Int, angle: Rational) {
  require covers_turn(spans), is_in_turn(angle), 0 <= index < spans.size, 0 <= other < spans.size
  require spans[index].u_after(angle) is not none
  claim other == index or spans[other].u_after(angle) is none

  spans_are_in_order(spans, index, other)
  spans_are_in_order(spans, other, index)
  spans_are_within_a_turn(spans, index)
  spans_are_within_a_turn(spans, other)
}

pub proof fn one_span_leads_up(spans: [Span], index: Int, other: Int, angle: Rational) {
  require covers_turn(spans), is_in_turn(angle), 0 <= index < spans.size, 0 <= other < spans.size
  require spans[index].u_before(angle) is not none
  claim other == index or spans[other].u_before(angle) is none

  spans_are_in_order(spans, index, other)
  spans_are_in_order(spans, other, index)
  spans_are_within_a_turn(spans, index)
  spans_are_within_a_turn(spans, other)
}

// Inside a span, both sides of an angle are the same place. At its start, the side before is the
// end of the previous span.
pub proof fn side_before(spans: [Span], index: Int, angle: Rational) {
  require covers_turn(spans), is_in_turn(angle), 0 <= index < spans.size
  require spans[index].u_after(angle) is not none

  spec after = spans[index].u_after(angle) else rational.of(0)
  claim if not after.equals(rational.of(0)) { spans[index].u_before(angle) == after }
  claim if after.equals(rational.of(0)) {
    spans[previous(spans, index)].u_before(angle) is some(u) and u.equals(rational.of(1))
  }

  (span, earlier) = (spans[index], spans[previous(spans, index)])
  prove earlier.stop().equals(next_start(spans, previous(spans, index)))
  prove span.stop().equals(next_start(spans, index))
  spans_are_within_a_turn(spans, index)
  spans_are_within_a_turn(spans, previous(spans, index))
  u_runs_from_0_to_1(span, angle)
  u_runs_from_0_to_1(span, a_turn_after(angle))
  u_runs_from_0_to_1(earlier, angle)
  u_runs_from_0_to_1(earlier, a_turn_after(angle))
  if after.equals(rational.of(0)) {
    prove angle.equals(span.start.value())
    reached = if index == 0 { a_turn_after(angle) } else { angle }
    prove earlier.stop().equals(reached)
    prove angle.is_at_most(earlier.start.value()) == (index == 0)
    prove earlier.u_before(angle) == earlier.u_of(reached)
    prove earlier.u_of(reached).equals(rational.of(1))
  }
}
