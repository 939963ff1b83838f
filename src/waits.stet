// Sums up how long requests waited, in rounds. A request that the very next round serves waits 1.

pub type Waits { counts: List<Size> }  // counts[n] requests waited n rounds.

pub fn Waits.new() -> Waits { Waits { counts: [] } }

internal fn Waits.add(edit self, rounds: Size) {
  proved require @total() < Size.max_items()
  claim @total() == (old self).total() + 1

  if rounds >= @counts.size { @counts.grow_to(rounds + 1, 0) }
  @counts[rounds] += 1
}

// Returns how many requests were served. If none was, the other methods return none.
pub fn Waits.served(self) -> Int {
  claim result == @total()

  @counts.sum()
}

internal spec fn Waits.total(self) -> Int { @counts.sum() }

pub fn Waits.mean(self) -> F64? {
  if @served() == 0 { return none }
  var total = 0.0
  for rounds, count in @counts { total += F64(rounds) * F64(count) }
  total / F64(@served())
}

// Returns the shortest wait that at least this percentage of the requests didn't exceed.
pub fn Waits.percentile(self, percent: Int) -> Int? {
  require 1 <= percent <= 100

  rank = (@served() * percent).ceil_div(100)
  var seen = 0
  for rounds, count in @counts {
    seen += count
    if seen >= rank { return rounds }
  }

  none
}

pub fn Waits.longest(self) -> Int? { @percentile(100) }
