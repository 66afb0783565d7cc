import ./design_file
import ./fraction { ratio }
import ./helpers { Hour, span_between }
import ./span { wrapped }

// It's `extra + 1` hours long, of 30 degrees each.
fn hours(start: Hour, extra: Hour) -> Span {
  if extra == 11 { return Span.whole_turn() }
  span_between(30 * start, 30 * ((start + extra + 1) % 12))
}

test "the parts have each place whose angle the limit covers, and no other" (
  limit: (Hour, Hour),
  piece: (Hour, Hour),
) {
  (limit_span, piece_span) = (hours(limit.0, limit.1), hours(piece.0, piece.1))
  found = parts(limit_span, piece_span)
  for half_hours in 0..=2 * (piece.1 + 1) {
    u = ratio(half_hours, 2 * (piece.1 + 1))
    angle = wrapped(piece_span.angle_at(u))
    is_covered = not limit_span.length.is_below(limit_span.distance_to(angle))
    expect found.any(part => not u.is_below(part.from) and not part.to.is_below(u)) == is_covered
    if half_hours == 0 { expect covers_start(limit_span, piece_span) == is_covered }
  }
}

type Hours = Set<Hour> where 2 <= it.size

test "the pieces near a limit are in order, have all that it covers, and are few" (
  limit: (Hour, Hour),
  joints: Hours,
) {
  starts = joints.keys()
  var text = "travel 0 1\njoints C0\n"
  for start in starts {
    end = starts.filter(other => other > start).min() else starts.min() else panic("there are two")
    text.add("hold {30 * start} {30 * end}\n")
  }

  (holds, limit_span) = (design_file.read(text), hours(limit.0, limit.1))
  near = pieces_near(holds, limit_span)
  is_covered = holds.pieces.map(piece => not parts(limit_span, piece.span).is_empty())
  expect near.filter(index => is_covered[index])
    == List.filled_by(is_covered.size, index => index).filter(index => is_covered[index])
  expect near.count(index => not is_covered[index]) <= 3
}
