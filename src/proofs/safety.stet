part of safety

proof fn survives_if_recoverable(layout: Layout, rack: Size?, gone: [Cell]) {
  require every cell: Cell { gone.has(cell) == is_gone(cell, layout, rack) }
  claim survives(layout, rack) == is_recoverable(gone)
}
