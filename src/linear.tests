type Small = Int where -2 <= it <= 2

// Three factors and then the total.
type Row = [Small; 4]

fn equation(row: Row) -> Equation {
  var terms = List<Term>()
  for unknown in 0..3 {
    if row[unknown] != 0 { terms.push(Term { unknown, factor: whole(row[unknown]) }) }
  }

  Equation { terms, total: whole(row[3]) }
}

// The rank of the first `width` columns, by dense elimination in plain integers.
fn rank(rows: [Row], width: Int) -> Int {
  var matrix = rows.map(row => row.map(cell => Int(cell))), found = 0
  for column in 0..width {
    index = matrix.find_where(row => row[column] != 0) else continue
    pivot = matrix.remove(index)
    found += 1
    matrix =
      matrix.map(row => List.filled_by(4, i => row[i] * pivot[column] - pivot[i] * row[column]))
  }

  found
}

fn is_solvable(rows: [Row]) -> Bool { rank(rows, 3) == rank(rows, 4) }

test "each outcome agrees with the ranks, and a conflict has nothing to spare" (rows: List<Row>) {
  var system = System(3), kept = List<Row>()
  for label, row in rows {
    match system.add(equation(row), label) {
      :independent => {
        kept.push(row)
        expect rank(kept, 3) == kept.size
      }
      :implied => expect rank(kept + [row], 4) == kept.size
      :conflict(labels) => {
        expect labels.last() == label
        expect not is_solvable(labels.map(blamed => rows[blamed]))
        for spared in labels {
          expect is_solvable(labels.filter(blamed => blamed != spared).map(blamed => rows[blamed]))
        }
      }
    }
  }

  expect system.free_count() == 3 - kept.size
  expect (system.solution() is none) == (kept.size < 3)
  values = system.solution() else return
  for row in kept {
    var total = whole(0)
    for unknown, value in values { total = total.add(value.mul(whole(row[unknown]))) }
    expect total == whole(row[3])
  }
}

test "an equation that's used and then cancels out isn't blamed" {
  var system = System(3)
  expect system.add(equation([1, 0, 1, 0]), 0) == :independent
  expect system.add(equation([1, 1, 0, 1]), 1) == :independent
  expect system.add(equation([2, 2, 0, 1]), 2) == :conflict([1, 2])
  expect system.has_free(2, 3) and not system.has_free(0, 2)
}
