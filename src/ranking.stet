// The order in which a lost fragment's possible homes are preferred.
//
// In a Rank and in a Cost, lower is better, and the first field that differs decides.

// What matters more than traffic. Reservations are moved to make way for a home of better rank.
pub data Rank { is_unsafe: Bool, is_not_spare: Bool, changes_rack: Bool }

pub Rank is Ordered

pub data Cost {
  is_reserved: Bool,  // For another fragment.
  rank: Rank,
  crossings: Int,  // The pieces that the repair would send between racks.
  link_load: Int,
  node_load: Int,
}

pub Cost is Ordered

// How the racks rank for one fragment. By default, no rack is better than another.
pub data Ranking { unsafe_racks: Set<Size> = Set(), former_rack: Size? = none }

pub fn Ranking.favors_any_rack(self) -> Bool {
  @former_rack is not none or not @unsafe_racks.is_empty()
}

pub fn Ranking.rank(self, rack: Size, is_spare: Bool) -> Rank {
  Rank {
    is_unsafe: @unsafe_racks.has(rack),
    is_not_spare: not is_spare,
    changes_rack: @former_rack != rack,
  }
}
