// The ranks that the planner's search may try. One that it comes upon in a market that it can't use
// (see markets.stet) is set aside. The rest stay, so that a small volume costs little, however
// large the others are.
//
// When that market can be used again, its ranks are *due* to be put back. But the next volume
// might set them all aside once more. So until it has wasted as many steps as that would take, the
// search goes through every rank instead.
import ./rank_set { RankSet }
import ./repeats { Copies }

pub type Candidates {
  all: RankSet,
  at_hand: RankSet,            // all but those that are set aside
  set_aside: List<List<u32>>,  // for each market

  // The markets whose ranks are due, and the steps that it would take to put them back.
  due_markets: List<Size> = [],
  steps_to_put_back: Int = 0,

  // Putting ranks back is paid for out of these, which are saved up from one volume to the next.
  wasted_steps: Int = 0,
}

pub fn Candidates.new(rank_count: Size, market_count: Size) -> Candidates {
  Candidates {
    all: RankSet.new(rank_count),
    at_hand: RankSet.new(rank_count),
    set_aside: List.filled(market_count, List<u32>()),
  }
}

pub fn Candidates.add(edit self, rank: Size) {
  @all.add(rank)
  @at_hand.add(rank)
}

pub fn Candidates.remove(edit self, rank: Size) {
  @all.remove(rank)
  @at_hand.remove(rank)
}

// From now on, `next` misses no rank in the markets that are usable.
pub fn Candidates.allow(edit self, is_usable: [Bool]) {
  @due_markets.clear()
  for market, may_use in is_usable {
    if may_use and not @set_aside[market].is_empty() { @due_markets.push(market) }
  }

  @steps_to_put_back = @due_markets.sum(market => @set_aside[market].size)
}

// Returns the nearest one above or below `rank` that's among the copies.
pub inline fn Candidates.next(self, copies: Copies, rank: Size, is_upward: Bool) -> Size? {
  ranks = if @due_markets.is_empty() { @at_hand } else { @all }
  found = try if is_upward { ranks.after(rank) } else { ranks.before(rank) }
  if copies.first <= found < copies.end { found } else { none }
}

// Notes that `next` gave a rank in a market that isn't usable. While any ranks are due, the search
// goes through all of them, so setting this one aside wouldn't keep it out.
pub fn Candidates.pass_over(edit self, rank: Size, market: Int) {
  if @due_markets.is_empty() { @put_aside(rank, market) } else { @waste_step() }
}

fn Candidates.put_aside(edit self, rank: Size, market: Int) {
  @at_hand.remove(rank)
  @set_aside[market].push(u32(rank))
}

fn Candidates.waste_step(edit self) {
  @wasted_steps += 1
  if @wasted_steps >= @steps_to_put_back { @put_back() }
}

fn Candidates.put_back(edit self) {
  for market in @due_markets {
    for rank in replace(edit @set_aside[market], []) { @at_hand.add(rank) }
  }

  @due_markets.clear()
  @wasted_steps -= replace(edit @steps_to_put_back, 0)
}
