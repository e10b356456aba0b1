// The ranks that the planner's search may try. One that it comes upon in a market that it can't use
// (see markets.stet) is set aside. The rest stay, so that a small volume costs little, however
// large the others are.
//
// When that market can be used again, its ranks are *due* to be put back. But the next volume
// might set them all aside once more. So until it has wasted as many steps as that would take, the
// search goes through every rank instead.
import ./rank_set { RankSet }
import ./repeats { Copies }

pub type Candidates {
  all: RankSet,
  at_hand: RankSet,
  set_aside: List<List<u32>>,  // for each market
  due_markets: List<Size> = [],
  due_count: Int = 0,
  wasted_steps: Int = 0,
}

pub fn Candidates.new(rank_count: Size, market_count: Size) -> Candidates {
  Candidates {
    all: RankSet.new(rank_count),
    at_hand: RankSet.new(rank_count),
    set_aside: List.filled(market_count, List<u32>()),
  }
}

pub fn Candidates.add(edit self, rank: Size) {
  @all.add(rank)
  @at_hand.add(rank)
}

pub fn Candidates.remove(edit self, rank: Size) {
  @all.remove(rank)
  @at_hand.remove(rank)
}

// From now on, `next` misses no rank in the markets that are usable.
pub fn Candidates.allow(edit self, is_usable: [Bool]) {
  @due_markets.clear()
  for market, may_use in is_usable {
    if may_use and not @set_aside[market].is_empty() { @due_markets.push(market) }
  }

  @due_count = @due_markets.sum(market => @set_aside[market].size)
}

// Returns the nearest one above or below `rank` that's among the copies.
pub inline fn Candidates.next(self, copies: Copies, rank: Size, is_upward: Bool) -> Size? {
  ranks = if @due_count > 0 { @all } else { @at_hand }
  found = try if is_upward { ranks.after(rank) } else { ranks.before(rank) }
  if copies.first <= found < copies.end { found } else { none }
}

// Notes that `next` gave a rank in a market that isn't usable.
pub fn Candidates.reject(edit self, rank: Size, market: Int) {
  if @due_count == 0 {
    @at_hand.remove(rank)
    @set_aside[market].push(u32(rank))
    return
  }

  @wasted_steps += 1
  if @wasted_steps < @due_count { return }

  @wasted_steps -= replace(edit @due_count, 0)
  for due in @due_markets {
    for each in replace(edit @set_aside[due], []) { @at_hand.add(each) }
  }
}
