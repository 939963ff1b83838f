// Why a backlog's summaries agree with its queues.
part of backlog

pub proof fn wanted_drives_have_requests(backlog: Backlog, drives: DriveSet) {
  claim (backlog.wanted_drives & drives != 0) == any ticket: Int {
    backlog.is_waiting(ticket) and has_bit(drives, backlog.asked[ticket].block.drive)
  }
}

proof fn oldest_is_waiting(backlog: Backlog, drive: Drive) {
  require has_bit(backlog.wanted_drives, drive)

  spec oldest = backlog.oldest[drive]
  claim backlog.is_waiting(oldest.ticket)
    and backlog.asked[oldest.ticket].block == Block { drive, row: oldest.row }
}

proof fn none_is_older(backlog: Backlog, ticket: Int) {
  require backlog.is_waiting(ticket)

  spec drive = backlog.asked[ticket].block.drive
  claim has_bit(backlog.wanted_drives, drive) and backlog.oldest[drive].ticket <= ticket
}
