// Decides which requests each round serves, and from which drives. It never touches a block's
// bytes.
import ./backlog { Backlog }
import ./demand { Block }
import ./drive_set { Drive, DriveSet, first_drives, members, only }
import ./groups { Groups }
import ./layout { Layout }
import ./plan { Pick, Plan }

pub type Scheduler {
  groups: Groups,
  backlog: Backlog,
  pub readonly working: DriveSet,
  pub readonly recoverable: DriveSet,  // The data drives that the working ones can recover.
  pub readonly round: Int = 0,         // The latest round's number. The first is 1.
  pub readonly plan: Plan,             // What the latest round served.
}

// There's an item of rows for each data drive, which says how many blocks it has.
pub fn Scheduler.new(layout: Layout, rows: [Size]) -> Scheduler {
  require rows.size == layout.data_drives

  working = first_drives(layout.drives())
  Scheduler {
    groups: Groups.new(layout),
    backlog: Backlog.new(rows),
    working,
    recoverable: first_drives(layout.data_drives),
    plan: Plan.new(working),
  }
}

// Adds a request for a block that exists, and returns its ticket.
pub fn Scheduler.request(edit self, block: Block) -> Int { @backlog.add(block, @round + 1) }

pub fn Scheduler.set_working(edit self, drive: Drive, is_working: Bool) {
  claim every other: Drive {
    has_bit(@working, other)
      == if other == drive { is_working } else { has_bit(old @working, other) }
  }

  @working = if is_working { @working | only(drive) } else { @working & ~only(drive) }
  @recoverable = @groups.recoverable(@working)
}

pub fn Scheduler.waiting(self) -> Size { @backlog.size }

// Whether the next round would serve anything.
pub fn Scheduler.has_work(self) -> Bool { @backlog.wanted_drives & @recoverable != 0 }

// Returns how many drives the latest round read.
pub fn Scheduler.read_count(self) -> Int { @plan.busy.count_ones() }

// Plans the next round, and takes what it serves out of the backlog.
pub fn Scheduler.next_round(edit self) {
  claim @working == old @working

  @round += 1
  @plan.reset(@working)

  // The order matters. The oldest request chooses first, so nothing can be in its way.
  oldest = @backlog.oldest_among(@recoverable) else return
  if not @try_serve(oldest) {
    panic("a recoverable block has a group when every drive is idle")
  }

  @serve_from_own_drives()
  @serve_by_age()
  @serve_open_rows()
}

// Lets each idle data drive serve its own oldest request, so that other requests' groups only get
// drives that would otherwise sit idle.
fn Scheduler.serve_from_own_drives(edit self) {
  for drive in members(@backlog.wanted_drives & @plan.idle()) {
    _ = @try_serve(@backlog.oldest_on(drive))
  }
}

// Gives the remaining drives to the oldest requests. Once they can't serve one block of a drive,
// they can't serve any other without a fetched piece, so the rest of its queue is passed over.
fn Scheduler.serve_by_age(edit self) {
  var candidates = @recoverable
  while @plan.idle() != 0 and @backlog.oldest_among(candidates) is some(block) {
    if not @try_serve(block) { candidates &= ~only(block.drive) }
  }
}

// Serves what was passed over, wherever the pieces that are already fetched make that possible.
fn Scheduler.serve_open_rows(edit self) {
  for at in 0..@plan.open_rows.size {
    row = @plan.open_rows[at].row
    for drive in members(@backlog.wanted_in(row) & @recoverable) {
      _ = @try_serve(Block { drive, row })
    }
  }
}

// Returns false, and changes nothing, if this round has no group left for the block.
inline fn Scheduler.try_serve(edit self, block: Block) -> Bool {
  group = @groups.choose(block.drive, @plan.idle(), @plan.fetched_in(block.row)) else return false
  demand = @backlog.remove(block)

  // allow(slow-guard): It only searches the open rows for a group that reuses a piece.
  @plan.add(Pick { block, group, demand }, @backlog.wanted_in(block.row) != 0)
  true
}
