part of staircases

spec fn Ring.fits(self, shape: Shape) -> Bool {
  @size % 2 == 0
    and @row_offsets.size == shape.rows
    and @column_offsets.size == shape.columns
    and @row_offsets.all(offset => offset < @size - 1)
    and @column_offsets.all(offset => offset < @size)
    and @row_offsets.all_distinct(offset => offset)
    and @column_offsets.all_distinct(offset => offset)
}

spec fn Ring.has_deadlock(self, shape: Shape, stuck: [Cell], rack: Size) -> Bool {
  losses.block_each_other(stuck) and every cell in stuck { shape.has(cell) and @rack(cell) == rack }
}

proof fn staircase_has_a_free_end(ring: Ring, shape: Shape, stuck: [Cell], rack: Size) {
  require ring.fits(shape) and ring.has_deadlock(shape, stuck, rack)
  claim stuck.is_empty()

  if stuck.first() is some(cell) { cannot_descend_forever(ring, shape, stuck, rack, cell) }
}

// A blocked cell has a blocked neighbor in its row and in its column, and one is a step lower.
proof fn cannot_descend_forever(ring: Ring, shape: Shape, stuck: [Cell], rack: Size, cell: Cell) {
  require ring.fits(shape) and ring.has_deadlock(shape, stuck, rack)
  claim not stuck.has(cell)
  decreases if stuck.has(cell) { ring.step(cell) + 1 } else { 0 }

  if not stuck.has(cell) { return }
  beside = stuck.first_where(other => cell.is_in_line_with(other, :row)) else return
  above = stuck.first_where(other => cell.is_in_line_with(other, :column)) else return
  lower = if ring.place(cell) % 2 == 0 { beside } else { above }
  cannot_descend_forever(ring, shape, stuck, rack, lower)
}
