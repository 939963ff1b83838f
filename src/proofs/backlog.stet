// Why a backlog's summaries agree with its queues.
part of backlog

pub proof fn wanted_drives_have_requests(backlog: Backlog, drives: DriveSet) {
  claim (backlog.wanted_drives & drives != 0) == any ticket: Int {
    backlog.is_waiting(ticket) and has_bit(drives, backlog.asked[ticket].block.drive)
  }
}
