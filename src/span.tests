fn span(start: Int, length: Int) -> Span { Span { start: whole(start), length: whole(length) } }

test "a span runs forward from its start, and on through 360" {
  expect Span.between(whole(0), whole(120)) == span(0, 120)
  expect Span.between(whole(180), whole(270)) == span(180, 90)
  expect Span.between(whole(300), whole(30)) == span(300, 90)
  expect Span.between(whole(300), whole(40)) == span(300, 100)
}

test "360 is the same angle as 0, except that from 0 to 360 is the whole turn" {
  expect Span.between(whole(300), whole(each(0, 360))) == span(300, 60)
  expect Span.between(whole(360), whole(30)) == span(0, 30)
  expect Span.between(whole(0), whole(360)) == span(0, 360)
  expect Span.whole_turn() == span(0, 360)
  expect Span.between(whole(360), whole(0)) is none
}

expect Span.between(whole(90), whole(90)) is none
