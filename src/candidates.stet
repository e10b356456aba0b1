// The ranks that the planner's search may try. One that it comes upon in a collection that it can't
// use is set aside until it can. The rest stay, so that a small title costs little, however large
// the others are.
import ./rank_set { RankSet }
import ./repeats { Copies }

pub type Candidates {
  pub ranks: RankSet,
  waiting: List<List<u32>>,  // for each collection, those that are set aside
}

pub fn Candidates.new(rank_count: Size, collection_count: Size) -> Candidates {
  Candidates { ranks: RankSet.new(rank_count), waiting: List.filled(collection_count, List<u32>()) }
}

// Returns the nearest one above or below `rank` that's among the copies.
pub inline fn Candidates.next(self, copies: Copies, rank: Size, is_upward: Bool) -> Size? {
  found = try if is_upward { @ranks.after(rank) } else { @ranks.before(rank) }
  if copies.first <= found < copies.end { found } else { none }
}

pub fn Candidates.set_aside(edit self, rank: Size, collection: Int) {
  @ranks.remove(rank)
  @waiting[collection].push(u32(rank))
}

pub fn Candidates.put_back(edit self, collection: Int) {
  for rank in replace(edit @waiting[collection], []) { @ranks.add(rank) }
}
