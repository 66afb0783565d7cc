import ./design_file

const wrapping = "travel 0 1\njoints C1\nmove 30 300\nhold 300 30\n"

test "a condition on a joint is on the sides that it names" {
  design = design_file.read(
    "{wrapping}at 30 speed 0\nbefore 30 speed 0\nafter 30 speed 0\nbefore 0 speed 0"
  )
  (start, end) = (Spot { piece: 0, u: whole(0) }, Spot { piece: 1, u: whole(1) })
  expect design.conditions.map(condition => of_condition(design, condition))
    == [[start, end], [end], [start], [Spot { piece: 1, u: fraction.ratio(2, 3) }]]
}
