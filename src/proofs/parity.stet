part of parity

proof fn zeros_cancel(fragments: [Fragment], at: Int) {
  require fragments.all(fragment => fragment.get(at) == 0)
  claim xor_at(fragments, at) == 0
}

proof fn xor_is_linear(a: [Fragment], b: [Fragment], both: [Fragment], at: Int) {
  require a.size == both.size and b.size == both.size
  require every i in 0..both.size {
    (both[i].get(at) else 0) == (a[i].get(at) else 0) ^ (b[i].get(at) else 0)
  }

  claim xor_at(both, at) == xor_at(a, at) ^ xor_at(b, at)

  last = both.size - 1
  if last >= 0 {
    xor_is_linear(a[..last], b[..last], both[..last], at)
    regroup(
      xor_at(a[..last], at),
      xor_at(b[..last], at),
      a[last].get(at) else 0,
      b[last].get(at) else 0,
    )
  }
}

proof fn regroup(a: u8, b: u8, c: u8, d: u8) {
  claim (a ^ b) ^ (c ^ d) == (a ^ c) ^ (b ^ d) by bits
}

proof fn column_grows(rows: [List<Fragment>], row: List<Fragment>, column: Int) {
  require 0 <= column < row.size
  claim column_of(rows + [row], column) == column_of(rows, column) + [row[column]]
  claim every at in 0..row[column].size {
    xor_at(column_of(rows + [row], column), at)
      == xor_at(column_of(rows, column), at) ^ row[column][at]
  }
}
