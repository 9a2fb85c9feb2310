import ../dye { Dye }

fn is_painted(cell: Cell, color: Dye) -> Bool {
  off = (cell.paint.rgb() - color.color()).map(part => part.abs())
  max(off.r, max(off.g, off.b)) < 0.02
}

test "a coat that's kept up is the same as a new one, and shows each site's outermost wax" {
  set_time_limit(120s)
  var shown = World(1, :teal), kept = Coat()
  shown.next_dye = :crimson
  while shown.wax.evening < 2 {
    for _ in 0..200 { shown.advance() }
    kept.catch_up(shown)
  }

  var fresh = Coat()
  fresh.catch_up(shown)
  (cells, fresh_cells) = (kept.grid.cells.read(), fresh.grid.cells.read())
  var checked = [0, 0], covered = 0
  for site, pile in shown.wax.crust.piles {
    expect cells[site].thickness == fresh_cells[site].thickness
    expect cells[site].paint == fresh_cells[site].paint
    expect (cells[site].thickness > 0) == (pile.amount > 0)

    // A thin layer lets the one under it show through.
    outermost = pile.layers.last() else continue
    if cells[site].thickness * F32(pile.amount - outermost.from) < F32(pile.amount) { continue }
    expect is_painted(cells[site], [Dye.teal, :crimson][outermost.evening])
    checked[outermost.evening] += 1
    if pile.layers.size == 2 { covered += 1 }
  }

  expect checked[0] > 1000 and checked[1] > 1000 and covered > 1000
}
