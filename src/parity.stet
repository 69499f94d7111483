// Adds row and column parity to a grid of data.
part proofs/parity

import ./grid { Shape }

pub type Fragment = List<u8>

// The XOR of the fragments' bytes at one offset.
pub spec fn xor_at(fragments: [Fragment], at: Int) -> u8 {
  last = fragments.last() else return 0
  xor_at(fragments[..fragments.size - 1], at) ^ (last.get(at) else 0)
}

// The fragments all have this size and XOR to zero, so each is the XOR of the others.
pub spec fn is_balanced(fragments: [Fragment], size: Int) -> Bool {
  fragments.all(fragment => fragment.size == size)
    and every at in 0..size { xor_at(fragments, at) == 0 }
}

pub spec fn column_of(rows: [List<Fragment>], column: Int) -> [Fragment] {
  rows.map(row => row.get(column) else [])
}

pub spec fn has_parity(rows: [List<Fragment>], shape: Shape, size: Int) -> Bool {
  rows.size == shape.rows
    and rows.all(row => row.size == shape.columns and is_balanced(row, size))
    and every column in 0..shape.columns { is_balanced(column_of(rows, column), size) }
}

pub fn xor_into(edit total: Fragment, other: [u8]) {
  require other.size == total.size
  claim total.size == old total.size
  claim every at in 0..total.size { total[at] == (old total)[at] ^ other[at] }

  for at in 0..total.size { total[at] ^= other[at] }
}

// Returns the fragments, followed by their parity.
fn with_parity(fragments: [Fragment], size: Size) -> List<Fragment> {
  proved require fragments.all(fragment => fragment.size == size)
  claim result.size == fragments.size + 1 and result[..fragments.size] == fragments
  claim is_balanced(result, size)

  var parity = List.filled(size, u8(0))
  for done, fragment in fragments {
    invariant every at in 0..size { parity[at] == xor_at(fragments[..done], at) }

    xor_into(edit parity, fragment)
  }

  var all = copy fragments
  all.push(parity)
  all
}

// The XOR of two balanced rows is balanced. That's why the corner is right in both directions.
fn xor_row_into(edit total: List<Fragment>, row: [Fragment], size: Size) {
  proved require total.size == row.size and is_balanced(total, size) and is_balanced(row, size)
  claim total.size == row.size and is_balanced(total, size)
  claim every column in 0..row.size {
    every at in 0..size {
      total[column][at] == (old total)[column][at] ^ row[column][at]
    }
  }

  for column, fragment in row { xor_into(edit total[column], fragment) }

  prove every at in 0..size { xor_at(total, at) == 0 } by {
    xor_is_linear(old total, row, total, at)
  }
}

// Adds a parity fragment to the end of each row, and then a row with each column's parity.
pub fn encode(content: [List<Fragment>], shape: Shape, size: Size) -> List<List<Fragment>> {
  require content.size == shape.rows - 1
  require content.all(row => row.size == shape.columns - 1 and row.all(each => each.size == size))
  claim has_parity(result, shape, size)
  claim every index, row in content { result[index][..row.size] == row }

  var rows = List<List<Fragment>>()
  var parity_row = List.filled(shape.columns, List.filled(size, u8(0)))
  prove every at in 0..size { xor_at(parity_row, at) == 0 } by { zeros_cancel(parity_row, at) }
  for done, fragments in content {
    invariant rows.size == done
    invariant rows.all(row => row.size == shape.columns and is_balanced(row, size))
    invariant every index in 0..done { rows[index][..shape.columns - 1] == content[index] }
    invariant parity_row.size == shape.columns and is_balanced(parity_row, size)
    invariant every column in 0..shape.columns {
      every at in 0..size {
        parity_row[column][at] == xor_at(column_of(rows, column), at)
      }
    }

    row = with_parity(fragments, size)
    xor_row_into(edit parity_row, row, size)
    prove every column in 0..shape.columns {
      every at in 0..size {
        xor_at(column_of(rows + [row], column), at) == parity_row[column][at]
      }
    } by {
      column_grows(rows, row, column)
    }

    rows.push(row)
  }

  prove every column in 0..shape.columns {
    is_balanced(column_of(rows + [parity_row], column), size)
  } by {
    column_grows(rows, parity_row, column)
  }

  rows.push(parity_row)
  rows
}
