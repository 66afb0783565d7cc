const wrapping = "joints C1\nmove 30 300\nhold 300 30\n"

fn chosen(text: Str) -> List<Size> { choose(design.read("travel 0 1\n{text}")) }

test "a move's degree follows from its joints and conditions" {
  expect chosen(wrapping) == [3, 0]
  expect chosen("{wrapping}joint 300 C2") == [4, 0]
  expect chosen("{wrapping}at 30 position 0 speed 0\nat 0 position 0") == [3, 0]
  expect chosen("{wrapping}at 30 acceleration 0\nbefore 300 acceleration 0") == [5, 0]
  expect chosen("{wrapping}at 90 position 1 speed 0\nat 90 speed 0") == [5, 0]
  expect chosen("joints C1\nmove 0 360 degree 9") == [9]
}

test "it's higher only where one coefficient for each value can't meet them all" {
  expect chosen("{wrapping}at 164 speed 1") == [4, 0]
  expect chosen("{wrapping}at 165 speed 1") == [5, 0]
  expect chosen("{wrapping}at 165 speed 1\njoint 300 C2") == [5, 0]

  // The bump that a cubic adds has no speed at a third of the move, once it's flat at the end.
  expect chosen("joint 0 C0\njoint 90 C1\nmove 0 90\nhold 90 0\nat 30 speed 1") == [4, 0]

  // A move that's joined to itself counts each of its ends.
  expect chosen("joints C2\nmove 0 360\nat 180 speed 1") == [7]
}

test "a stated degree is never raised" {
  expect chosen("joints C1\nmove 0 360 degree 4\nat 180 speed 1") == [4]
}
