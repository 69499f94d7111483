part of piece

proof fn one_chosen(members: [Fragment], chosen: Set<Size>, only: Size, count: Size, at: Int) {
  require only < members.size and 0 <= at < members[only].size
  require every position in 0..count { chosen.has(position) == (position == only) }
  claim xor_of(members, chosen, count, at) == if only < count { members[only][at] } else { 0 }

  if count > 0 { one_chosen(members, chosen, only, count - 1, at) }
}

proof fn both_chosen(
  members: [Fragment],
  a: Set<Size>,
  b: Set<Size>,
  both: Set<Size>,
  count: Size,
  at: Int,
) {
  require every position in a { both.has(position) and not b.has(position) }
  require every position in b { both.has(position) }
  require every position in both { a.has(position) or b.has(position) }
  claim xor_of(members, both, count, at)
    == xor_of(members, a, count, at) ^ xor_of(members, b, count, at)

  if count > 0 {
    both_chosen(members, a, b, both, count - 1, at)
    reorder(
      xor_of(members, a, count - 1, at),
      xor_of(members, b, count - 1, at),
      members.get(count - 1)?.get(at) else 0,
    )
  }
}

proof fn others_chosen(
  members: [Fragment],
  chosen: Set<Size>,
  missing: Size,
  count: Size,
  at: Int,
) {
  require missing < members.size and count <= members.size and 0 <= at < members[missing].size
  require every position in 0..count { chosen.has(position) == (position != missing) }
  claim xor_of(members, chosen, count, at)
    == xor_at(members[..count], at) ^ if missing < count { members[missing][at] } else { 0 }

  if count > 0 {
    others_chosen(members, chosen, missing, count - 1, at)
    reorder(
      xor_at(members[..count - 1], at),
      members[missing][at],
      members[count - 1].get(at) else 0,
    )
  }
}

proof fn reorder(a: u8, b: u8, c: u8) {
  claim (a ^ b) ^ c == (a ^ c) ^ b and (a ^ b) ^ c == a ^ (b ^ c) and (a ^ b) ^ b == a by bits
}
