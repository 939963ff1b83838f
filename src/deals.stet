// Decides what the spare drives copy. A deal has an item for each spare drive, in order, which is
// the data drive that it copies.
//
// There's an item of demands for each data drive.
import ./drive_set { max_drives }

part proofs/deals

// Lists the data drives that may be copied, with the highest demand first.
pub fn candidates_by_demand(row_counts: [Size], demands: [Size]) -> List<Int> {
  proved require row_counts.size == demands.size > 0
  claim not result.is_empty() and is_ranking(result, row_counts, demands)
  claim (every count in row_counts { count == 0 })
      or result.size <= row_counts.count(count => count > 0) by {
    if any count in row_counts { count > 0 } { no_more_than_are_filled(result, row_counts) }
  }

  are_all_empty = row_counts.all(count => count == 0)
  demands.sorted_indexes((a, b) => a > b).filter(drive => row_counts[drive] > 0 or are_all_empty)
}

// Deals the spare drives round and round the candidates.
pub fn even_deal(candidates: [Int], spares: Size) -> List<Int> {
  proved require not candidates.is_empty()
  claim result.size == spares and is_even_deal(result, candidates)
  claim if spares >= candidates.size { result[..candidates.size] == candidates }

  List.filled_by(spares, spare => candidates[spare % candidates.size])
}

// Gives each candidate a copy, if there are enough for all. The rest follow the demand.
pub fn planned_deal(candidates: [Int], demands: [Size], spares: Size) -> List<Int> {
  proved require not candidates.is_empty() and spares < max_drives
  proved require every drive in candidates { 0 <= drive < demands.size }
  claim result.size == spares and is_planned_deal(result, candidates, demands)

  var deal = if spares >= candidates.size { copy candidates } else { List<Int>() }
  while deal.size < spares { deal.push(busiest(candidates, demands, deal)) }
  deal
}

// Returns the candidate with the highest demand per drive that holds it, or the lowest of a tie.
fn busiest(candidates: [Int], demands: [Size], deal: [Int]) -> Int {
  proved require not candidates.is_empty() and deal.size < max_drives
  proved require every drive in candidates { 0 <= drive < demands.size }
  claim is_busiest(result, candidates, demands, deal)

  var best = candidates[0]
  for drive in candidates {
    // The shares are cross-multiplied, since dividing would round them.
    lead = demands[drive] * holders(deal, best) - demands[best] * holders(deal, drive)
    if lead > 0 or (lead == 0 and drive < best) { best = drive }
  }

  best
}

// Counts a data drive and its copies.
fn holders(deal: [Int], drive: Int) -> Int { 1 + deal.count(copied => copied == drive) }

// The claims are written in terms of these definitions, which are never compiled.

pub spec fn is_candidate(row_counts: [Size], drive: Int) -> Bool {
  0 <= drive < row_counts.size
    and (row_counts[drive] != 0 or every count in row_counts { count == 0 })
}

// Whether a list has just the candidates, with the highest demand first, and ties by drive number.
pub spec fn is_ranking(list: [Int], row_counts: [Size], demands: [Size]) -> Bool {
  row_counts.size == demands.size
    and (every drive in list { is_candidate(row_counts, drive) })
    and (every drive in 0..row_counts.size {
      list.has(drive) or not is_candidate(row_counts, drive)
    })
    and every j in 0..list.size {
      every i in 0..j {
        demands[list[i]] > demands[list[j]]
          or (demands[list[i]] == demands[list[j]] and list[i] < list[j])
      }
    }
}

pub spec fn is_even_deal(deal: [Int], ranking: [Int]) -> Bool {
  ranking.size > 0 and every spare, drive in deal { drive == ranking[spare % ranking.size] }
}

pub spec fn is_planned_deal(deal: [Int], ranking: [Int], demands: [Size]) -> Bool {
  every spare, drive in deal {
    if spare < ranking.size <= deal.size {
      drive == ranking[spare]
    } else {
      is_busiest(drive, ranking, demands, deal[..spare])
    }
  }
}

spec fn is_busiest(drive: Int, candidates: [Int], demands: [Size], dealt: [Int]) -> Bool {
  candidates.has(drive) and every other in candidates { outranks(drive, other, demands, dealt) }
}

// Whether a has a higher demand per drive than b, or the same and no higher a number.
spec fn outranks(a: Int, b: Int, demands: [Size], dealt: [Int]) -> Bool {
  a_side = (demands.get(a) else 0) * (1 + dealt.count(drive => drive == b))
  b_side = (demands.get(b) else 0) * (1 + dealt.count(drive => drive == a))
  a_side > b_side or (a_side == b_side and a <= b)
}

// Whether it only copies drives that have something on them, unless none has.
pub spec fn wastes_no_copy(deal: [Int], row_counts: [Size]) -> Bool {
  (every count in row_counts { count == 0 })
    or every drive in deal { (row_counts.get(drive) else 0) > 0 }
}

// Whether each block is on a second drive, so that no single failure loses it.
pub spec fn copies_all_data(deal: [Int], row_counts: [Size]) -> Bool {
  every drive, count in row_counts { count == 0 or deal.has(drive) }
}
