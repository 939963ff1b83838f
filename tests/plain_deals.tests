// The rules for a comparison's deals, worked out slowly. It calls none of the package's code.
import batchcode { Event }

// There's an item of lengths for each data drive.
pub fn copies(lengths: [Int], events: [Event], spares: Int) -> List<Int> {
  list = candidates(lengths).sorted_by(drive => (-demand(drive, events), drive))
  copy list.repeat(spares)[..spares]
}

pub fn planned(lengths: [Int], events: [Event], spares: Int) -> List<Int> {
  list = candidates(lengths)
  first = if spares < list.size { 0 } else { list.size }

  // Lists each share that a candidate would have on the way to getting every spare drive. Its
  // shares never rise, so the highest of them all are the ones that win a drive. The tests' demands
  // are small enough that two floats are equal only if their fractions are.
  var shares = List<(F64, Int)>()
  for drive in list {
    total = F64(demand(drive, events))
    for more in 0..spares { shares.push((-total / F64(1 + min(first, 1) + more), drive)) }
  }

  winners = shares.sorted_by(share => share).map(share => share.1)
  copies(lengths, events, first) + winners[..spares - first]
}

fn candidates(lengths: [Int]) -> List<Int> {
  all = List.filled_by(lengths.size, drive => drive)
  if lengths.sum() == 0 { all } else { all.filter(drive => lengths[drive] != 0) }
}

fn demand(drive: Int, events: [Event]) -> Int {
  var total = 0, stretch = Set<Int>()
  for event in events + [Event.serve_round] {
    if event is :request(block) | :urgent_request(block) and block.drive == drive {
      stretch.add(block.row)
    }

    if event is :serve_round {
      total += stretch.size
      stretch.clear()
    }
  }

  total
}
