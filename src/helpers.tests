// What the tests of several modules share.
import server/scenarios { CommandResult, run_command }
import ./cam { Cam }
import ./curve { Curve }
import ./design { Refusal }
import ./design_file
import ./fraction { Fraction, whole }
import ./main
import ./solver
import ./span { Span }
import ./stretch { Stretch }

// Eleven lines. Its pieces are on lines 4 to 7, `joints C2` is on line 8, and its two positions are
// on lines 10 and 11.
pub const pusher: Str = embed "../examples/pusher.cam"

// The pusher with more lines, which start on line 12.
pub fn pusher_with(lines: Str, joints: Str = "C2") -> Text {
  "{pusher.replace("C2", joints)}{lines}\n"
}

// The same, with its return as a mirror of its rise.
pub fn mirrored_pusher_with(lines: Str, joints: Str = "C2") -> Text {
  pusher_with(lines, joints).replace("move 180 300", "move 180 300 mirror 0")
}

// A 3-4-5 rise, and a return that's twice as fast.
pub const quick_return = """
  travel 0 40
  move 0 120
  hold 120 240
  move 240 300
  hold 300 360
  joints C2
  at 0 position 0
  at 120 position 40

  """

// The start of a design whose moves meet at corners.
pub const corners = "joints C0\nat 0 position 0\n"

// Generated angles are in steps of 30 degrees, so that they often coincide.
pub type Hour = Int where 0 <= it < 12

pub fn span_between(from: Int, to: Int) -> Span {
  Span.between(whole(from), whole(to)) else panic("a span has a length")
}

// 27 u (1 - u)^2 rises to exactly 4 at u = 1/3, and falls back to 0.
pub fn lopsided(from: Fraction, to: Fraction) -> Stretch {
  curve = Curve([0, 27, -54, 27].map(number => whole(number)))
  Stretch { span: span_between(300, 30), curve, from, to }
}

// For a test that isn't about the travel. If the design has none, a wide one becomes its line 1.
pub fn with_travel(text: Str) -> Text {
  if text.contains("travel") { text } else { "travel -100 100\n{text}" }
}

// It's empty if the attempt isn't refused.
pub fn reasons_from<T>(attempt: fn() -> T fails Refusal) -> List<Text> {
  _ = attempt() catch refusal { return refusal.reasons }
  []
}

// Why the design is refused before it's solved.
pub fn problems(text: Str) -> List<Text> { reasons_from(() => design_file.read(text)) }

// Each piece's coefficients, with the constant first.
pub fn solved(text: Str) -> List<Text> {
  lifts = solver.solve(design_file.read(with_travel(text)))
  lifts.map(lift => lift.coefficients().map(number => number.as_ratio()).join(" "))
}

// Why the solver refuses the design, as lines.
pub fn solver_refusal(text: Str) -> Text { reasons_from(() => solved(text)).join("\n") }

pub fn cam_from(text: Str) -> Cam { Cam(design_file.read(with_travel(text))) }

// Runs the real main on a simulated machine that has these files. A test that calls this has to
// say `with scenarios`.
pub fn run(input: [u8], arguments: Str = "", files: [(Str, [u8])] = []) -> CommandResult {
  var ended = CommandResult {}
  scenarios.run(main.main, autostart: false, files: files, () => {
    ended = run_command(arguments, input: input)
  })

  ended
}

pub fn refused(reasons: Str) -> CommandResult {
  CommandResult { exit_code: 1, stderr: "cam: the design is refused\n{reasons}\n" }
}

const reports = embed "../test/reports/"

// A run that passes, and prints just what's in test/reports/NAME.out.
pub fn whole_report(name: Str) -> CommandResult {
  (_, report) = reports.first_where(file => file.0 == "{name}.out") else panic("no such report")
  CommandResult { stdout: report.utf8_lossy() }
}

const pusher_out: Str = embed "../examples/pusher.out"

// The same for the pusher, with no options.
pub fn pusher_report() -> CommandResult { CommandResult { stdout: pusher_out } }
