// Why a backlog's size is the number of its requests.
part of backlog

// Counts the requests for the first few data drives.
spec fn requests_in(ordinary: Lane, urgent: Lane, row_counts: [Size], drives: Size) -> Int {
  claim result >= 0

  if drives == 0 { return 0 }
  requests_in(ordinary, urgent, row_counts, drives - 1)
    + requests_on(ordinary, urgent, drives - 1, row_counts.get(drives - 1) else 0)
}

// Counts the requests for a data drive's first few rows.
spec fn requests_on(ordinary: Lane, urgent: Lane, drive: Size, row_count: Size) -> Int {
  claim result >= 0

  if row_count == 0 { return 0 }
  requests_on(ordinary, urgent, drive, row_count - 1)
    + requests_for(ordinary, urgent, Block { drive, row: row_count - 1 })
}

spec fn requests_for(ordinary: Lane, urgent: Lane, block: Block) -> Int {
  whole_waitlist(ordinary, urgent, block)?.size() else 0
}

// If only one block's requests differ from an earlier backlog's, the count differs by as many. The
// drives may have gained rows since.
proof fn one_block_changed(
  before: Backlog,
  ordinary: Lane,
  urgent: Lane,
  row_counts: [Size],
  drives: Size,
  block: Block,
) {
  require drives <= row_counts.size == before.row_counts.size
  require every drive, count in before.row_counts { count <= row_counts[drive] }
  require differs_only_in(before, ordinary, urgent, block)
  claim requests_in(ordinary, urgent, row_counts, drives)
    == requests_in(before.ordinary, before.urgent, before.row_counts, drives)
      + if block.is_in(row_counts) and block.drive < drives {
        gain(before, ordinary, urgent, block)
      } else {
        0
      }

  if drives > 0 {
    one_block_changed(before, ordinary, urgent, row_counts, drives - 1, block)
    one_row_changed(before, ordinary, urgent, drives - 1, row_counts[drives - 1], block)
  }
}

proof fn one_row_changed(
  before: Backlog,
  ordinary: Lane,
  urgent: Lane,
  drive: Size,
  row_count: Size,
  block: Block,
) {
  require drive < before.row_counts.size, differs_only_in(before, ordinary, urgent, block)
  claim requests_on(ordinary, urgent, drive, row_count)
    == requests_on(before.ordinary, before.urgent, drive, min(row_count, before.row_counts[drive]))
      + if block.drive == drive and 0 <= block.row < row_count {
        gain(before, ordinary, urgent, block)
      } else {
        0
      }

  if row_count > 0 {
    one_row_changed(before, ordinary, urgent, drive, row_count - 1, block)
  }
}

spec fn differs_only_in(before: Backlog, ordinary: Lane, urgent: Lane, block: Block) -> Bool {
  every other: Block { other == block or gain(before, ordinary, urgent, other) == 0 }
}

spec fn gain(before: Backlog, ordinary: Lane, urgent: Lane, block: Block) -> Int {
  requests_for(ordinary, urgent, block) - requests_for(before.ordinary, before.urgent, block)
}
