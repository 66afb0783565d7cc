// Where a line and its comment end. Nothing that an editor shows as live may be skipped.
import server/scenarios
import ./design_file
import ./fraction { whole }
import ./helpers { problems, pusher, pusher_report, pusher_with, refused, run }

test "a comment that ends with a lone CR doesn't hide the condition after it" with scenarios {
  expect run(pusher_with("# Clear the guide.\rat 60 position 39"))
    == run(pusher_with("# Clear the guide.\nat 60 position 39"))
}

test "a comment with a line separator in it can't hide a limit" with scenarios {
  expect run(pusher_with("# carton\u{2028}limit position 0 1"))
    == refused("line 12: a comment has a hidden line break")

  // The separator is found after a byte that isn't UTF-8, too.
  expect run(concat([pusher, "# 120", [each(0xb0, 0xe2)], "\u{2028}rpm 90"]))
    == refused("line 12: a comment has a hidden line break")
}

test "a hidden line break is its line's only message, in order among the others" with scenarios {
  text = pusher_with("# a\u{c}rpm 90\nrpm\nrpm 90 # b\u{b}\n# c\u{85}d\nnonsense # e\u{2029}f")
  expect run(text) == refused("""
    line 12: a comment has a hidden line break
    line 13: expected rpm N, as in rpm 90
    line 14: a comment has a hidden line break
    line 15: a comment has a hidden line break
    line 16: a comment has a hidden line break
    """)
}

test "other text in a comment is only text, and a form feed outside one is a space" with scenarios {
  text = pusher_with("# – Å, µm, … and °\n\u{c}\n\u{c}limit position 0 40\u{c}# fine")
  expect run(concat([text, "# 120", [0x85]])) == pusher_report()
}

table Ending | text: Str {
  lf         | "\n"
  cr_lf      | "\r\n"
  cr         | "\r"
}

// Besides LF and CR, Unicode ends a line at these.
fn is_line_break(character: Char) -> Bool { Int(character) is 0xb | 0xc | 0x85 | 0x2028 | 0x2029 }

type Remark = Text where not it.has('\n') and not it.has('\r')

// A line break, or a character whose code or last byte is close to one's.
type Letter = Int where it is 0x9 | 0xb | 0xc | 0xe | 0x84..=0x86 | 0xc5 | 0x2027..=0x202a | 0x3028

test "each condition is read, with its line's number, unless a comment could hide a line" (
  lines: List<(Remark?, Letter?, Ending)>,
) {
  var text = "", hiding = List<Text>()
  for index, (remark, letter, ending) in lines {
    var comment = if remark is some(words) { "#{words}" } else { "" }
    if letter is some(code) {
      comment.add("#{Char.of(u32(code)) else panic("it's a character")}rpm 90")
    }

    text.add("at 0 position {index + 1}{comment}{ending.text}")
    if comment.char_list().any(character => is_line_break(character)) {
      hiding.push("line {index + 1}: a comment has a hidden line break")
    }
  }

  text.add("travel 0 1\njoints C2\nhold 0 360")
  expect problems(text) == hiding
  if not hiding.is_empty() { return }

  conditions = design_file.read(text).conditions
  expect conditions.map(condition => (condition.line, condition.target.value))
    == List.filled_by(lines.size, index => (index + 1, whole(index + 1)))
}
