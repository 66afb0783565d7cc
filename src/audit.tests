import ./design_file
import ./fraction { whole }

fn curves(pieces: [List<Int>]) -> List<Curve> {
  pieces.map(coefficients => Curve(coefficients.map(number => whole(number))))
}

fn halves(more: Str) -> Design {
  design_file.read("travel 0 9\nmove 0 180\nmove 180 360\n{more}")
}

test "a wrong value is caught on either side of a joint" {
  lifts = curves([[0, 180], [180, -180]])
  expect meets_conditions(halves("joints C0\nat 90 position 90\nbefore 180 speed 1"), lifts)
  wrong = each("at 90 position 91", "at 180 speed 1", "at 180 speed -1", "at 9 acceleration 1")
  expect not meets_conditions(halves("joints C0\n{wrong}"), lifts)
}

test "a step or a kink is caught where the turn wraps around" {
  expect not has_smooth_joints(halves("joints C0"), curves([[0, 1], [1]]))

  arch = curves([[0, 2, -1], [1, 0, -1]])
  expect has_smooth_joints(halves("joint 0 C0\njoint 180 C9"), arch)
  expect not has_smooth_joints(halves("joint 0 C1\njoint 180 C9"), arch)
}

test "a jump in the highest derivative is caught" {
  lifts = curves([[0, 0, 3, -2], [1, 0, -3, 2]])
  expect has_smooth_joints(halves("joints C2"), lifts)
  expect not has_smooth_joints(halves("joints C3"), lifts)
}
