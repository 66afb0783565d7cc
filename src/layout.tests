import ./design_file
import ./helpers { Hour, problems }

test "pieces are put in order, and a joint's own line wins" {
  design =
    design_file.read("\u{feff}travel 0 1\r\nhold 300 30\njoints C2\nmove 30 300\njoint 300 C1\n")
  expect design.pieces.map(piece => piece.name()) == ["move from 30 to 300", "hold from 300 to 30"]
  expect design.pieces.map(piece => piece.joint)
    == [Joint { line: 3, smoothness: 2 }, Joint { line: 5, smoothness: 1 }]
}

expect problems("travel 0 1\njoints C2\nhold 0 360") == []

test "mirrors with no move are named with the layout's problems, in order of their starts" {
  pieces = "move 300 30 mirror 360\nmove 30 90 mirror 300\nmove 100 300\n"
  expect problems("{pieces}limit speed 0 1\njoint 30 C1\njoint 100 C1\njoint 5 C1") == [
    "missing: a move or a hold from 90 to 100",
    "missing: the smoothness of the joint at 300, as in: joint 300 C2",
    "line 7: no piece starts at 5",
    "line 2: no move to mirror starts at 300",
    "line 1: no move to mirror starts at 0",
    "line 4: a limit on speed needs an rpm",
    "missing: the permitted travel, as in: travel 0 40",
  ]
}

test "an overlap is named, and isn't taken for a gap too" {
  expect problems("travel 0 1\njoints C2\nmove 0 360\nhold 10 20")
    == ["conflict: the pieces on lines 3 and 4 overlap"]
  expect problems("travel 0 1\njoints C2\nmove 20 300\nhold 300 30")
    == ["conflict: the pieces on lines 4 and 3 overlap"]
}

test "a gap is named unless it starts inside a piece, even one that runs through 360" {
  expect problems("travel 0 1\njoints C2\nmove 300 100\nhold 10 20\nhold 150 200") == [
    "missing: a move or a hold from 200 to 300",
    "conflict: the pieces on lines 3 and 4 overlap",
  ]
  expect problems("travel 0 1\njoints C2\nmove 300 20\nhold 10 20\nhold 150 300")
    == ["missing: a move or a hold from 20 to 150", "conflict: the pieces on lines 3 and 4 overlap"]
}

test "each of two holds inside a move is named, also through 360" {
  expect problems("travel 0 40\nmove 0 200\nhold 50 60\nhold 100 120\nmove 200 360\njoints C2") == [
    "conflict: the pieces on lines 2 and 3 overlap",
    "conflict: the pieces on lines 2 and 4 overlap",
  ]
  expect problems("travel 0 40\nmove 300 200\nmove 200 300\nhold 10 20\nhold 100 120\njoints C2")
    == [
      "conflict: the pieces on lines 2 and 5 overlap",
      "conflict: the pieces on lines 2 and 4 overlap",
    ]
}

test "pieces that overlap each other inside a move get no second line" {
  expect problems("travel 0 1\nmove 0 360\nhold 50 60\nhold 100 120\nhold 110 130\njoints C2") == [
    "conflict: the pieces on lines 2 and 3 overlap",
    "conflict: the pieces on lines 4 and 5 overlap",
  ]
}

test "a piece that's only inside a long one is named after those that overlap each other" {
  holds = "hold 50 60\nhold 100 120\nhold 110 130\nhold 200 210\n"
  expect problems("travel 0 40\nmove 0 360\n{holds}joints C2\n") == [
    "conflict: the pieces on lines 2 and 3 overlap",
    "conflict: the pieces on lines 4 and 5 overlap",
    "conflict: the pieces on lines 2 and 6 overlap",
  ]
}

test "every overlapping piece is named, however many there are" {
  expect problems("travel 0 1\njoints C2\n{"hold 0 360\n".repeat(8)}").size == 7
}

type Quarter = Int where 0 <= it <= 3

test "pieces are accepted just if they cover each quarter once" (a: Quarter, lengths: [Quarter]) {
  var text = "travel 0 1\njoints C2\n", covers = [0; 4], start: Int = a
  for length in lengths.first_items(4) {
    if length == 0 {
      start += 1
      continue
    }

    text.add("hold {start % 4 * 90} {(start + length) % 4 * 90}\n")
    for quarter in start..start + length { covers[quarter % 4] += 1 }
    start += length
  }

  expect problems(text).is_empty() == (covers == [1; 4])
}

// A piece from one hour to another, of 30 degrees each. If they're the same, it's the whole turn.
data Hours { from: Hour, to: Hour }
type Pieces = List<Hours> where it.size <= 6

fn Hours.start(self) -> Int {
  if @from == @to { 0 } else { @from }
}

fn Hours.has(self, hour: Int) -> Bool {
  @from == @to or (hour - @from).floor_mod(12) < (@to - @from).floor_mod(12)
}

// The indexes of the two pieces that each line about an overlap names.
fn named_overlaps(pieces: Pieces) -> List<(Int, Int)> {
  lines = pieces.map(each => {
    if each.from == each.to { "hold 0 360" } else { "hold {30 * each.from} {30 * each.to}" }
  })

  problems(lines.join("\n")).filter_map(problem => {
    ["conflict:", "the", "pieces", "on", "lines", first, "and", second, "overlap"] =
      problem.words().list() else return none
    (try first.to_int() - 1, try second.to_int() - 1)
  })
}

test "just the pieces that overlap another are named, after one that they start in" (
  drawn: Pieces,
) {
  // Pieces that are drawn at random seldom fit inside another, so some are cut to an hour.
  var pieces = copy drawn
  for edit piece in pieces[min(each(1, 2, 6), pieces.size)..] { piece.to = (piece.from + 1) % 12 }

  named = named_overlaps(pieces)
  for index, piece in pieces {
    overlaps = any other in 0..pieces.size {
      other != index and any hour in 0..12 { piece.has(hour) and pieces[other].has(hour) }
    }

    expect named.any(((first, second)) => first == index or second == index) == overlaps
    expect named.count(((_, second)) => second == index) <= 1
  }

  expect named.all(
    ((first, second)) => first != second and pieces[first].has(pieces[second].start())
  )
}
