// The shape that every extrapolation table has. Each value adds a row, whose cells come one by one
// from the cells before them and from the row above.

pub type Triangle<Cell: Owned> {
  pub readonly rows: List<List<Cell>> = [],
  pub readonly has_ended: Bool = false,
}

pub fn Triangle.new() -> Triangle<Cell> { Triangle {} }

// Adds a row that starts with `first`. `next_cell` is given the row above and the new row so far,
// and returns none for a zero divisor. That ends the table, which keeps all that it has by then.
pub fn Triangle.add_row(edit self, take first: Cell, next_cell: fn([Cell], [Cell]) -> Cell?) {
  spec before = old @rows

  claim if old @has_ended { identical(self, old self) } else { @rows.size == before.size + 1 }
  claim identical(@rows[..before.size], before)

  // A table ends exactly when a row is cut short.
  claim if not old @has_ended { @has_ended == (@rows[before.size].size < @rows.size) }

  if @has_ended { return }
  var row = List<Cell>()
  row.push(first)
  while row.size <= @rows.size {
    cell = next_cell(@rows[@rows.size - 1], row) else break
    row.push(cell)
  }

  @has_ended = row.size <= @rows.size
  @rows.push(row)
}

// Returns the cells by column, so that `result[depth][0]` is the first cell of that depth.
pub fn Triangle.columns<Cell: Owned + Copy>(self) -> List<List<Cell>> {
  width = @rows.map(row => row.size).max() else return []
  List.filled_by(width, depth => @rows.filter_map(row => row.get(depth)))
}
