// The shape of one heap, which is built by dropping its tiles into columns, one at a time.

// Levels count up from the ground.
pub data Cell { column: Size, level: Size }

pub type Mound {
  pub readonly columns: Size,
  pub readonly levels: Size,
  pub readonly cells: List<Cell>,
}
  claim every cell in @cells { cell.column < @columns and cell.level < @levels }
  // No tile is hidden behind another.
  claim every later in 0..@cells.size {
    every earlier in 0..later { @cells[earlier] != @cells[later] }
  }

pub fn pile_up(tiles: Size, max_columns: Size) -> Mound {
  claim result.cells.size == tiles and result.columns <= max(max_columns, 1)
  claim if 1 <= tiles <= 10_000 { 100 * result.columns * result.columns <= 361 * tiles + 1 }

  outline = outline_of(columns_for(tiles, max_columns))
  var heights = List.filled(outline.size, Size(0)), cells = List<Cell>()
  for _ in 0..tiles {
    invariant every cell in cells {
      cell.column < heights.size and cell.level < heights[cell.column]
    }

    column = emptiest_column(heights, outline)
    cells.push(Cell { column, level: heights[column] })
    heights[column] += 1
  }

  Mound { columns: outline.size, levels: heights.max() else 0, cells }
}

// A mound is at most 1.9 times as wide as a square of its tiles would be.
fn columns_for(tiles: Size, max_columns: Size) -> Size {
  claim if 1 <= tiles <= 10_000 { 100 * result * result <= 361 * tiles + 1 }

  wanted = F64(tiles).sqrt() * 1.9
  prove if 1 <= tiles <= 10_000 {
    1.0 <= wanted <= 200.0 and wanted * wanted <= 3.61 * F64(tiles) + 0.001
  }

  wanted.to_int_clamped(1, max(max_columns, 1))
}

// The relative heights of the columns. It's between a cone and a bell, and a little uneven, as
// poured sand is.
fn outline_of(columns: Size) -> List<F64> {
  List.filled_by(columns, column => {
    cone = 1.0 - ((F64(column) + 0.5) / F64(columns) * 2.0 - 1.0).abs()
    bell = cone * cone * (3.0 - 2.0 * cone)
    (0.35 * cone + 0.65 * bell + 0.02) * (1.0 + 0.025 * (F64(column) * 1.9).sin())
  })
}

// The column that's furthest below its share of the outline.
fn emptiest_column(heights: [Size], outline: [F64]) -> Size {
  var best: Size = 0
  for column, height in heights {
    if (F64(height) + 0.5) * outline[best] < (F64(heights[best]) + 0.5) * outline[column] {
      best = column
    }
  }

  best
}
