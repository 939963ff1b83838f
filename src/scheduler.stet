// Decides which requests each round serves, and from which drives. It never touches a block's
// bytes.
import ./backlog { Backlog }
import ./demand { Block, Demand }
import ./drive_set { Drive, DriveSet, first_drives, members, only }
import ./groups { Groups }
import ./layout { Layout }

// A block that a round serves, the group that recovers it, and the requests that it answers.
pub data Pick { block: Block, group: DriveSet, demand: Demand }

// A row that the round reads, and the drives whose pieces of it are fetched.
data OpenRow { row: Int, fetched: DriveSet }

pub type Scheduler {
  groups: Groups,
  backlog: Backlog,
  pub readonly working: DriveSet,
  pub readonly recoverable: DriveSet,   // The data drives that the working ones can recover.
  pub readonly round: Int = 0,          // The latest round's number. The first is 1.
  pub readonly picks: List<Pick> = [],  // What the latest round served.
  busy: DriveSet = 0,                   // The drives that the latest round read.

  // A row is only listed if another of its blocks is wanted, since nothing else can reuse its
  // pieces. That leaves most rounds with none to search.
  open_rows: List<OpenRow> = [],
}

// There's an item of rows for each data drive, which says how many blocks it has.
pub fn Scheduler.new(layout: Layout, rows: [Size]) -> Scheduler {
  require rows.size == layout.data_drives

  working = first_drives(layout.drives())
  Scheduler {
    groups: Groups.new(layout),
    backlog: Backlog.new(rows),
    working,
    recoverable: first_drives(layout.data_drives),
  }
}

// Adds a request for a block that exists, and returns its ticket.
pub fn Scheduler.request(edit self, block: Block) -> Int { @backlog.add(block, @round + 1) }

pub fn Scheduler.set_working(edit self, drive: Drive, is_working: Bool) {
  claim every other: Drive {
    has_bit(@working, other)
      == if other == drive { is_working } else { has_bit(old @working, other) }
  }

  @working = if is_working { @working | only(drive) } else { @working & ~only(drive) }
  @recoverable = @groups.recoverable(@working)
}

pub fn Scheduler.waiting(self) -> Size { @backlog.size }

// Whether the next round would serve anything.
pub fn Scheduler.has_work(self) -> Bool { @backlog.wanted_drives & @recoverable != 0 }

// Returns how many drives the latest round read.
pub fn Scheduler.read_count(self) -> Int { @busy.count_ones() }

// Plans the next round, and takes what it serves out of the backlog.
pub fn Scheduler.next_round(edit self) {
  claim @working == old @working

  @round += 1
  @busy = 0
  @open_rows.clear()
  @picks.clear()

  // The order matters. The oldest request chooses first, so nothing can be in its way.
  oldest = @backlog.oldest_among(@recoverable) else return
  if not @try_serve(oldest) {
    panic("a recoverable block has a group when every drive is idle")
  }

  @serve_from_own_drives()
  @serve_by_age()
  @serve_open_rows()
}

// Lets each idle data drive serve its own oldest request, so that other requests' groups only get
// drives that would otherwise sit idle.
fn Scheduler.serve_from_own_drives(edit self) {
  for drive in members(@backlog.wanted_drives & @idle()) {
    _ = @try_serve(@backlog.oldest_on(drive))
  }
}

// Gives the remaining drives to the oldest requests. Once they can't serve one block of a drive,
// they can't serve any other without a fetched piece, so the rest of its queue is passed over.
fn Scheduler.serve_by_age(edit self) {
  var candidates = @recoverable
  while @idle() != 0 and @backlog.oldest_among(candidates) is some(block) {
    if not @try_serve(block) { candidates &= ~only(block.drive) }
  }
}

// Serves what was passed over, wherever the pieces that are already fetched make that possible.
fn Scheduler.serve_open_rows(edit self) {
  for at in 0..@open_rows.size {
    row = @open_rows[at].row
    for drive in members(@backlog.wanted_in(row) & @recoverable) {
      _ = @try_serve(Block { drive, row })
    }
  }
}

// Returns false, and changes nothing, if this round has no group left for the block.
inline fn Scheduler.try_serve(edit self, block: Block) -> Bool {
  open = @open_rows.find_where(each => each.row == block.row)
  fetched = if open is some(at) { @open_rows[at].fetched } else { 0 }
  group = @groups.choose(block.drive, @idle(), fetched) else return false
  @busy |= group
  @picks.push(Pick { block, group, demand: @backlog.remove(block) })
  if open is some(at) {
    @open_rows[at].fetched |= group
  } else if @backlog.wanted_in(block.row) != 0 {
    @open_rows.push(OpenRow { row: block.row, fetched: group })
  }

  true
}

fn Scheduler.idle(self) -> DriveSet { @working & ~@busy }
