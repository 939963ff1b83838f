// Decides what the spare drives copy. A deal has an item for each spare drive, in order, which is
// the data drive that it copies.
//
// There's an item of rows and of demands for each data drive. Rows says how many blocks it has.

// Deals the spare drives round and round the candidates, starting with those in most demand.
pub fn even_deal(rows: [Size], demands: [Int], spares: Size) -> List<Int> {
  require rows.size == demands.size > 0
  claim result.size == spares and every drive in result { 0 <= drive < demands.size }

  order = demands.sorted_indexes((a, b) => a > b).filter(drive => is_candidate(rows, drive))
  List.filled_by(spares, spare => order[spare % order.size])
}

// Gives each candidate a copy, if there are enough for all. The rest follow the demand.
pub fn planned_deal(rows: [Size], demands: [Int], spares: Size) -> List<Int> {
  require rows.size == demands.size > 0
  claim result.size == spares and every drive in result { 0 <= drive < demands.size }

  candidates = List.filled_by(rows.size, drive => drive).filter(drive => is_candidate(rows, drive))
  var deal = even_deal(rows, demands, if spares >= candidates.size { candidates.size } else { 0 })
  while deal.size < spares { deal.push(busiest(candidates, demands, deal)) }
  deal
}

fn is_candidate(rows: [Size], drive: Int) -> Bool {
  rows[drive] > 0 or rows.all(count => count == 0)
}

// Returns the first of the candidates with the highest demand per drive that holds it.
fn busiest(candidates: [Int], demands: [Int], deal: [Int]) -> Int {
  var best = candidates[0]
  for drive in candidates {
    // The shares are cross-multiplied, since dividing would round them.
    if demands[drive] * holders(deal, best) > demands[best] * holders(deal, drive) { best = drive }
  }

  best
}

// Counts a data drive and its copies.
fn holders(deal: [Int], drive: Int) -> Int { 1 + deal.count(copied => copied == drive) }
