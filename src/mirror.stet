// Joins the scheduler to the drives, and checks what callers pass in.
import ./demand { Block }
import ./comparison { Comparison, Event }
import ./drive_set { Drive, DriveSet, members }
import ./drives { Drives, is_block }
import ./layout { Layout }
import ./plan { Pick, Read, reads_each_drive_once }
import ./scheduler { Scheduler }

// A set of simulated drives that holds some data and its parity, and serves it in rounds.
pub type Mirror {
  pub readonly layout: Layout,
  drives: Drives,
  row_counts: List<Size>,  // How many blocks each data drive has.
  scheduler: Scheduler,
  buffers: List<Frozen<List<u8>>> = [],  // The latest round's blocks come first.
}
  claim every pub method { identical(@drives, old @drives) }

pub type MirrorError =
  | bad_block_size(Int)
  | wrong_data_drive_count(Int)
  | no_such_block(Block)
  | no_such_drive(Int)

MirrorError is Shown {
  fn text(self) -> Text {
    match self {
      :bad_block_size(size) => "a block size has to be at least 1, and not {size}"
      :wrong_data_drive_count(count) => "the layout doesn't have {count} data drives"
      :no_such_block(block) => "there's no block of data at row {block.row} of drive {block.drive}"
      :no_such_drive(drive) => "there's no drive {drive}"
    }
  }
}

// What one round read and served. The first round's number is 1.
pub data Round { number: Int, reads: List<Read>, replies: List<Reply> }

// The answer to one request.
pub type Reply {
  pub readonly ticket: Int,
  pub readonly block: Block,
  pub readonly bytes: Frozen<List<u8>>,  // Shared by the round's replies for this block.
  pub readonly waited: Int,  // In rounds. It's 1 if the very next round served the request.
  members: DriveSet,
}

// Returns the drives whose pieces were XORed to make the block.
pub fn Reply.group(self) -> List<Int> { drive_set.to_list(@members) }

// Stores data, which has the bytes of each of the layout's data drives. Those may differ in length.
// Each is cut into blocks, of which the last may be short.
pub fn Mirror.new(layout: Layout, block_size: Int, take data: List<List<u8>>) -> Mirror
    fails MirrorError {
  if block_size < 1 { fail :bad_block_size(block_size) }
  if data.size != layout.data_drives { fail :wrong_data_drive_count(data.size) }

  drives = Drives.new(layout, block_size, data)
  row_counts = List.filled_by(layout.data_drives, drive => drives.rows(drive))
  Mirror { layout, drives, row_counts, scheduler: Scheduler.new(layout, row_counts) }
}

// Returns how many blocks a data drive has.
pub fn Mirror.rows(self, data_drive: Int) -> Size {
  require 0 <= data_drive < @layout.data_drives

  @row_counts[data_drive]
}

// Asks for a block, and returns the ticket that its reply will have. Tickets count up from 0.
pub fn Mirror.request(edit self, block: Block) -> Int fails MirrorError {
  claim every drive: Drive { @has_failed(drive) == (old self).has_failed(drive) }

  @check_block(block)
  @scheduler.request(block)
}

// Runs one round, in which each working drive reads at most one piece. It serves the oldest request
// that can be recovered, and then others until the idle drives can serve no more.
pub fn Mirror.serve_round(edit self) -> Round {
  claim reads_each_drive_once(result.reads)
  claim every reply in result.replies { (old self).stores(reply.block, reply.bytes) }
  claim every read in result.reads { not (old self).has_failed(read.drive) }
  claim every drive: Drive { @has_failed(drive) == (old self).has_failed(drive) }

  @scheduler.next_round()
  number = @scheduler.round
  reads = @scheduler.plan.reads()
  @drives.rebuild(reads, @scheduler.plan.picks, edit @buffers)
  var replies = List<Reply>()
  replies.reserve(@scheduler.plan.picks.size)
  for at, Pick { block, group, demand } in @scheduler.plan.picks {
    invariant every reply in replies { @stores(reply.block, reply.bytes) }

    bytes = @buffers[at]
    prove @stores(block, bytes.value)
    demand.each_request(request => {
      invariant every reply in replies { @stores(reply.block, reply.bytes) }

      waited = request.wait_until(number)
      replies.push(Reply { ticket: request.ticket, block, bytes, waited, members: group })
    })
  }

  Round { number, reads, replies }
}

// Whether the next round would serve anything. Loop on this and not on waiting(), which also counts
// the requests that have to wait for a drive to be restored.
pub fn Mirror.has_work(self) -> Bool { @scheduler.has_work() }

// Returns how many requests haven't been answered.
pub fn Mirror.waiting(self) -> Size { @scheduler.waiting() }

// Takes a drive out of use. It keeps its bytes, but isn't read until it's restored.
pub fn Mirror.fail_drive(edit self, drive: Int) fails MirrorError {
  claim succeeds == (0 <= drive < @layout.drives())
  claim every each: Drive {
    @has_failed(each) == ((old self).has_failed(each) or (succeeds and each == drive))
  }

  @scheduler.set_working(@check_drive(drive), false)
}

pub fn Mirror.restore_drive(edit self, drive: Int) fails MirrorError {
  claim succeeds == (0 <= drive < @layout.drives())
  claim every each: Drive {
    @has_failed(each) == ((old self).has_failed(each) and not (succeeds and each == drive))
  }

  @scheduler.set_working(@check_drive(drive), true)
}

// Whether some XOR of the working drives gives the block.
pub fn Mirror.can_recover(self, block: Block) -> Bool fails MirrorError {
  @check_block(block)
  drive_set.has(@scheduler.recoverable, block.drive)
}

// Works out how long requests would wait with this mirror's layout, and with plain copies on as
// many drives. Both start with every drive working and nothing waiting, whatever state the mirror
// is in. After the last event, rounds go on until nothing more can be served.
pub fn Mirror.compare(self, events: [Event]) -> Comparison fails MirrorError {
  var requests = List.filled(@layout.data_drives, 0)
  for event in events {
    match event {
      :request(block) => {
        @check_block(block)
        requests[block.drive] += 1
      }
      :fail_drive(drive) | :restore_drive(drive) => _ = @check_drive(drive)
      :serve_round => {}
    }
  }

  comparison.compare(@layout, @row_counts, events, requests)
}

fn Mirror.check_block(self, block: Block) fails MirrorError {
  is_stored = 0 <= block.drive < @row_counts.size and 0 <= block.row < @row_counts[block.drive]
  if not is_stored { fail :no_such_block(block) }
}

fn Mirror.check_drive(self, drive: Int) -> Drive fails MirrorError {
  if not 0 <= drive < @layout.drives() { fail :no_such_drive(drive) }
  drive
}

// The claims above are written in terms of these definitions, which are never compiled.

// Whether some bytes are exactly a block of the data that Mirror.new was given.
pub spec fn Mirror.stores(self, block: Block, bytes: [u8]) -> Bool {
  is_block(bytes, @drives.stored, @drives.block_size, block)
}

// A drive that the layout doesn't have counts as failed.
pub spec fn Mirror.has_failed(self, drive: Drive) -> Bool { not has_bit(@scheduler.working, drive) }
