// A piece is the XOR of some of the members of one row or column. XORing a fragment in twice would
// cancel it, so a piece carries the positions that it covers, and refuses to cover one again.
part proofs/piece

import ./parity { Fragment, is_balanced, xor_at }

pub type Piece {
  pub readonly positions: Set<Size>,
  pub readonly bytes: Fragment,
  pub readonly members: ProofOnly<List<Fragment>>,  // The line's original fragments.
}
  claim @members.size <= 1 << 48
  claim every position in @positions { position < @members.size }
  claim every at in 0..@bytes.size {
    @bytes[at] == xor_of(@members, @positions, @members.size, at)
  }

// The XOR of the bytes at one offset, in those of the first `count` members that are chosen.
pub spec fn xor_of(members: [Fragment], chosen: Set<Size>, count: Size, at: Int) -> u8 {
  if count == 0 { return 0 }
  rest = xor_of(members, chosen, count - 1, at)
  if chosen.has(count - 1) { rest ^ (members.get(count - 1)?.get(at) else 0) } else { rest }
}

pub fn Piece.empty(size: Size, members: ProofOnly<List<Fragment>>) -> Piece {
  proved require members.size <= 1 << 48
  claim result.positions.is_empty() and result.bytes.size == size and result.members == members

  Piece { positions: Set(), bytes: List.filled(size, u8(0)), members }
}

pub fn Piece.of(
  position: Size,
  take fragment: Fragment,
  members: ProofOnly<List<Fragment>>,
) -> Piece {
  proved require position < members.size <= 1 << 48 and fragment == members[position]
  claim result.bytes == old fragment and result.members == members

  positions = Set.of([position])
  prove every at in 0..fragment.size {
    xor_of(members, positions, members.size, at) == fragment[at]
  } by {
    one_chosen(members, positions, position, members.size, at)
  }

  Piece { positions, bytes: fragment, members }
}

// Returns false, and changes nothing, if the other piece covers a member that this one already has.
pub fn Piece.add(edit self, other: Piece) -> Bool {
  require other.bytes.size == @bytes.size
  proved require other.members == @members
  claim result == not (old @positions).has_any(other.positions)
  claim if not result { identical(self, old self) }
  claim if result { @positions == (old @positions).union(other.positions) }
  claim @members == old @members and @bytes.size == old @bytes.size

  if @positions.has_any(other.positions) { return false }
  @positions.add_all(other.positions)
  parity.xor_into(edit @bytes, other.bytes)
  prove every at in 0..@bytes.size {
    @bytes[at] == xor_of(@members, @positions, @members.size, at)
  } by {
    both_chosen(@members, old @positions, other.positions, @positions, @members.size, at)
  }

  true
}

// A piece that covers every member but one holds that member's bytes.
pub fn Piece.recreates(self, missing: Size, line_length: Size) -> Bool {
  proved require missing < line_length and line_length == @members.size
  proved require is_balanced(@members, @bytes.size)
  claim if result { @bytes == @members[missing] }
  claim result
    == every position in 0..line_length { @positions.has(position) == (position != missing) }

  for position in 0..line_length {
    if @positions.has(position) == (position == missing) { return false }
  }

  prove every at in 0..@bytes.size { @bytes[at] == @members[missing][at] } by {
    others_chosen(@members, @positions, missing, @members.size, at)
  }

  true
}
