// Claims about several calls in a row. Only the prover uses this file.
import ./src/mirror { Mirror }

// If I restore every drive, and then only run rounds, the work ends, with every request answered
// and no drive behind.
pub fn restore_all_and_finish(edit mirror: Mirror) {
  claim succeeds
  claim every ticket: Int { not mirror.is_waiting(ticket) }
  claim every drive in 0..mirror.layout.drives() {
    mirror.is_working(drive) and not mirror.is_behind(drive)
  }

  claim terminates

  for drive in 0..mirror.layout.drives() {
    invariant every done in 0..drive { not mirror.has_failed(done) }

    mirror.restore_drive(drive)
  }

  while mirror.has_work() {
    invariant mirror.has_no_failed_drive()
    decreases mirror.work_left()

    _ = mirror.serve_round()
  }
}
