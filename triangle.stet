// The shape that every extrapolation table has. Each value adds a row, whose cells come one by one
// from the cells before them and from the row above.

pub type Triangle<Cell: Owned> {
  pub readonly rows: List<List<Cell>> = [],
  pub readonly has_ended: Bool = false,
}
  // Each row is one cell longer than the one above, except the last of a table that has ended.
  claim every at, row in @rows {
    if @has_ended and at == @rows.size - 1 { 1 <= row.size <= at } else { row.size == at + 1 }
  }
  claim @rows.size >= 2 or not @has_ended

pub fn Triangle.new() -> Triangle<Cell> { Triangle {} }

// Adds a row that starts with `first`. `next_cell` is given the row above and the new row so far,
// and returns none for a zero divisor. That ends the table, which keeps all that it has by then.
pub fn Triangle.add_row(edit self, take first: Cell, next_cell: fn([Cell], [Cell]) -> Cell?) {
  spec before = old @rows

  claim if old @has_ended { identical(self, old self) } else { @rows.size == before.size + 1 }
  claim identical(@rows[..before.size], before)

  // A table ends exactly when a row is cut short.
  claim if not old @has_ended { @has_ended == (@rows[before.size].size < @rows.size) }

  // Each cell is the one that `next_cell` gave, and the row stops short only where it gave none.
  claim if not old @has_ended {
    added = @rows[before.size]
    identical(added[0], old first)
      and every at in 1..added.size {
        identical(next_cell(before[before.size - 1], added[..at]), some(added[at]))
      }
      and (not @has_ended or next_cell(before[before.size - 1], added) is none)
  }

  if @has_ended { return }
  var row = List<Cell>()
  row.push(first)
  while row.size <= @rows.size {
    cell = next_cell(@rows[@rows.size - 1], row) else break
    row.push(cell)
  }

  @has_ended = row.size <= @rows.size
  @rows.push(row)
}

// Returns the cells by column, so that `result[depth][0]` is the first cell of that depth.
pub fn Triangle.columns<Cell: Owned + Copy>(self) -> List<List<Cell>> {
  // Every cell is there, however the table ended.
  claim every at, row in @rows {
    every depth, cell in row {
      depth < result.size
        and at - depth < result[depth].size
        and identical(result[depth][at - depth], cell)
    }
  }

  last = @rows.last() else return []
  width = if @has_ended { @rows.size - 1 } else { @rows.size }
  List.filled_by(width, depth => {
    end = if depth < last.size { @rows.size } else { @rows.size - 1 }
    List.filled_by(end - depth, at => @rows[at + depth][depth])
  })
}
