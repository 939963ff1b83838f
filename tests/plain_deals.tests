// The rules for a comparison's deals, worked out slowly. It calls none of the package's code.
import batchcode { Event }

// There's an item of lengths for each data drive.
pub fn copies(lengths: [Int], events: [Event], spares: Int) -> List<Int> {
  list = candidates(lengths).sorted_by(drive => (-demand(drive, events), drive))
  copy list.repeat(spares)[..spares]
}

fn candidates(lengths: [Int]) -> List<Int> {
  all = List.filled_by(lengths.size, drive => drive)
  if lengths.sum() == 0 { all } else { all.filter(drive => lengths[drive] != 0) }
}

fn demand(drive: Int, events: [Event]) -> Int {
  var total = 0, stretch = Set<Int>()
  for event in events + [Event.serve_round] {
    if event is :request(block) and block.drive == drive { stretch.add(block.row) }
    if event is :serve_round {
      total += stretch.size
      stretch.clear()
    }
  }

  total
}
