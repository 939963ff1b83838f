// A caller for release.sh. An importer's release only proves the claims behind the code that it
// calls, and those that its own claims rely on. So this makes every call, and has a few claims.
import batchcode { Block, Layout, Mirror, Round }

fn main() {
  for layout in [Layout.simplex(2), Layout.grid(2, 1), Layout.custom(2, [[0, 1]])] {
    check(layout.sources(2) == [0, 1] and layout.separate_groups(0).size < layout.drives())

    var mirror = Mirror.new(layout, 4, [copy "aaaabbbb".bytes, copy "ccccdddd".bytes])
    block = Block { drive: 0, row: 1 }
    mirror.fail_drive(2)
    mirror.publish(0, 4, "BBBB")
    check(mirror.rows(0) == 2 and mirror.rows_behind(2) == 1 and mirror.can_recover(block))

    _ = mirror.request(block, :urgent)
    [reply] = serve_round(edit mirror).replies else panic("there's one reply")
    check(reply.bytes.utf8_lossy() == "BBBB" and reply.group() == [0])

    mirror.restore_drive(2)
    while mirror.has_work() { _ = mirror.serve_round() }
    check(mirror.waiting() == 0 and mirror.rows_behind(2) == 0)

    comparison = mirror.compare([:request(block), :serve_round])
    waits = comparison.parity.waits
    check(waits.served() == 1 and waits.mean() == 1.0 and waits.percentile(50) == 1)
    check(waits.longest() == 1 and comparison.table().contains("parity"))
  }
}

fn serve_round(edit mirror: Mirror) -> Round {
  claim every ticket: Int {
    if (old mirror).is_oldest_recoverable(ticket) { not mirror.is_waiting(ticket) }
  }

  claim every reply in result.replies { (old mirror).stores(reply.block, reply.bytes) }
  claim every read in result.reads { (old mirror).is_working(read.drive) }

  mirror.serve_round()
}

fn check(is_right: Bool) {
  if not is_right { panic("a call gave the wrong answer") }
}
