// Joins the scheduler to the drives. It has the calls that users make, and what each one promises.
import ./backlog { Backlog }
import ./block { Block, has_row }
import ./catch_up { CaughtUp, CatchUp }
import ./checks { check_block, check_events, check_publish }
import ./comparison { Comparison }
import ./drive_set { Drive, DriveSet }
import ./drives { Drives, falls_in, is_block, overwritten }
import ./event { Event, Lengths, row_count_after_publish }
import ./fetched { Fetched, can_rebuild, can_make_piece }
import ./layout { Layout }
import ./mirror_error { MirrorError }
import ./plan { Pick, Read, reads_each_drive_once, reads_group }
import ./recovery
import ./reply { Reply, answers_each_once, has_ticket }
import ./request { Urgency }
import ./scheduler { Scheduler }

part proofs/mirror

// A set of simulated drives that holds some data and its parity, and serves it in rounds.
pub type Mirror {
  pub readonly layout: Layout,
  drives: Drives,
  row_counts: List<Size>,
  scheduler: Scheduler,
  buffers: List<Frozen<List<u8>>> = [],  // The latest round's blocks come first.
}
  claim identical(@scheduler.groups.layout, @layout)
    and @scheduler.backlog.row_counts == @row_counts
  claim identical(@drives.layout, @layout) and @row_counts == @drives.row_counts()
  claim every block: Block { block.is_in(@row_counts) == @drives.has_block(block) }
  claim every pub method { @drives.block_size == old @drives.block_size }
  claim every pub method except [publish] { @data() == (old self).data() }
  // A drive can only be out of date in a row that it's known to have missed.
  claim every drive in 0..@layout.drives() {
    every row: Int { @drives.is_right_in(drive, row) or @has_missed(drive, row) }
  }
  claim every pub method except [publish, serve_round] {
    identical(@drives, old @drives) and identical(@scheduler.lag, old @scheduler.lag)
  }
  claim every pub method except [fail_drive, restore_drive] {
    every drive: Drive { @has_failed(drive) == (old self).has_failed(drive) }
  }
  // Unless it has failed, a drive works exactly if it has no missed rows.
  claim every drive: Drive {
    @is_working(drive) == not (@has_failed(drive) or @is_behind(drive))
  }
  // A ticket keeps its block and urgency for good, and one that has been answered never waits
  // again.
  claim every pub method {
    every ticket in 0..(old self).tickets() {
      @block_for(ticket) == (old self).block_for(ticket)
        and @urgency_of(ticket) == (old self).urgency_of(ticket)
        and ((old self).is_waiting(ticket) or not @is_waiting(ticket))
    }
  }
  claim every pub method except [request] { @tickets() == (old self).tickets() }
  // Only a round ends a request's wait.
  claim every pub method except [serve_round] {
    every ticket: Int {
      if (old self).is_waiting(ticket) {
        @is_waiting(ticket) and @rounds_since(ticket) == (old self).rounds_since(ticket)
      }
    }
  }

// What one round read, served and caught up. The first round's number is 1.
pub data Round {
  number: Int,
  reads: List<Read>,
  replies: List<Reply>,
  caught_up: List<CaughtUp> = [],
}

// Stores data, which has the bytes of each of the layout's data drives. Those may differ in length.
// Each is cut into blocks, of which the last may be short.
pub fn Mirror.new(layout: Layout, block_size: Int, take data: List<List<u8>>) -> Mirror
    fails MirrorError {
  claim succeeds == (block_size >= 1 and data.size == layout.data_drives)
  claim if succeeds {
    identical(result.layout, layout) and result.tickets() == 0 and result.waiting() == 0
  }

  claim if succeeds { result.was_given(data, block_size) }
  claim if succeeds {
    every drive in 0..layout.drives() { result.is_working(drive) }
  }

  if block_size < 1 { fail :bad_block_size(block_size) }
  if data.size != layout.data_drives { fail :wrong_data_drive_count(data.size) }

  drives = Drives.new(layout, block_size, data)
  row_counts = List.filled_by(layout.data_drives, drive => drives.row_count(drive))
  Mirror { layout, drives, row_counts, scheduler: Scheduler.new(layout, row_counts) }
}

// Returns how many blocks a data drive has, even if it has failed.
pub fn Mirror.rows(self, data_drive: Int) -> Size fails MirrorError {
  claim succeeds == (0 <= data_drive < @layout.data_drives)
  claim if succeeds {
    every row: Int {
      @has_block(Block { drive: data_drive, row }) == (0 <= row < result)
    }
  }

  claim never panics

  @row_counts[@layout.check_data_drive(data_drive)]
}

// Asks for a block, and returns the ticket that its reply will have. Tickets count up from 0.
// An urgent request goes ahead of the ordinary ones, but can't hold up the oldest request of all.
pub fn Mirror.request(edit self, block: Block, urgency: Urgency = :ordinary) -> Int
    fails MirrorError {
  claim succeeds == @has_block(block)
  claim if fails { identical(self, old self) }
  claim if succeeds {
    result == (old self).tickets()
      and @tickets() == result + 1
      and @waiting() == (old self).waiting() + 1
  }

  claim if succeeds {
    @is_waiting(result) and @block_for(result) == block and @rounds_since(result) == 0
  }

  claim if succeeds { @urgency_of(result) == urgency }

  check_block(@row_counts, block)
  @scheduler.request(block, urgency)
}

// Overwrites a data drive's bytes from a position on, and grows it if they run past its end.
// Working parity drives are updated at once, and any other that includes it misses those rows.
pub fn Mirror.publish(edit self, drive: Int, position: Int, bytes: [u8]) fails MirrorError {
  spec data = (old self).data()
  claim succeeds
    == (0 <= drive < data.size
      and not (old self).has_failed(drive)
      and 0 <= position <= data[drive].size)
  claim if fails { identical(self, old self) }
  claim if succeeds {
    @data() == data.with_item_at(drive, overwritten(data[drive], position, bytes))
  }

  // A drive that isn't working is left as it is, and misses just the rows that the bytes fall in.
  claim every other: Drive {
    (old self).is_working(other) or @drives.bytes_on(other) == (old @drives).bytes_on(other)
  }

  claim every other: Drive {
    every row: Int {
      is_missed = succeeds
        and @layout.includes(other, drive)
        and not (old self).is_working(other)
        and falls_in(position, position + bytes.size, row, @drives.block_size)
      @has_missed(other, row) == ((old self).has_missed(other, row) or is_missed)
    }
  }

  claim Drives.read never called

  check_publish(@layout, @drives.data_sizes, @scheduler.failed(), drive, position)
  proof row_count_after_publish(@drives.data_sizes[drive], position, bytes.size, @drives.block_size)
  @drives.publish(drive, position, bytes, @scheduler.working)
  @scheduler.publish(drive, position, position + bytes.size, @drives.block_size)
  @row_counts[drive] = @drives.row_count(drive)
}

// Returns how many different rows a drive has missed, and not yet caught up.
pub fn Mirror.rows_behind(self, drive: Int) -> Size fails MirrorError {
  claim succeeds == (0 <= drive < @layout.drives())
  claim if succeeds { (result > 0) == @is_behind(drive) }

  @scheduler.lag.rows_behind(@layout.check_drive(drive))
}

// Runs one round, in which each working drive reads at most one piece. It serves the oldest request
// that can be recovered, and others, urgent ones first, until the idle drives can serve no more.
// What's left goes to the drives that are catching up.
pub fn Mirror.serve_round(edit self) -> Round {
  claim reads_each_drive_once(result.reads)
  claim every reply in result.replies { (old self).stores(reply.block, reply.bytes) }
  claim every read in result.reads { (old self).is_working(read.drive) }

  // The reads that it reports are all that it makes, and each reply's group is among them.
  claim Drives.read.calls.size == result.reads.size
  claim every Drives.read(_, drive, row) returned _ { plan.has_read(result.reads, drive, row) }
  claim before Drives.read(_, drive, _) { (old self).is_working(drive) }
  claim before Drives.read(_, again, _) { Drives.read(drive: again) never called }
  claim every reply in result.replies { reads_group(result.reads, reply.members, reply.block.row) }

  // A reply is to a ticket that was waiting, with the block that it asked for and its true wait.
  claim every reply in result.replies {
    (old self).is_waiting(reply.ticket)
      and @block_for(reply.ticket) == reply.block
      and reply.waited == @rounds_since(reply.ticket)
  }

  claim every ticket in 0..@tickets() {
    @rounds_since(ticket) == (old self).rounds_since(ticket) + 1
  }

  // A request either gets one reply, or goes on waiting.
  claim answers_each_once(result.replies)
  claim every ticket: Int {
    @is_waiting(ticket)
      == ((old self).is_waiting(ticket) and not has_ticket(result.replies, ticket))
  }

  claim @waiting() == (old self).waiting() - result.replies.size

  // The oldest request that any XOR of the working drives could serve is served.
  claim every ticket: Int {
    if (old self).is_oldest_recoverable(ticket) { has_ticket(result.replies, ticket) }
  }

  // So is the oldest urgent one, unless it can't do without a drive that went to the oldest of all.
  claim every ticket: Int {
    if (old self).is_oldest_recoverable_urgent(ticket) and @is_waiting(ticket) {
      (old self).is_shut_out_by_oldest(ticket, result.replies)
    }
  }

  claim result.replies.is_empty() == not (old self).can_serve_any()
  claim (result.replies.is_empty() and result.caught_up.is_empty()) == not (old self).has_work()

  // No request is left waiting that the idle drives and the fetched pieces could have served. The
  // drives that were only read for catching up count as idle.
  claim every ticket: Int {
    if @is_waiting(ticket) and @block_for(ticket) is some(block) {
      not (old self).has_group_clear_of_all(block, result.replies)
    }
  }

  // An urgent request is only left waiting for other urgent ones, or for the oldest of all. The
  // drives that went to any other request count as idle.
  claim every ticket: Int {
    if @is_waiting(ticket)
        and @urgency_of(ticket) == :urgent
        and @block_for(ticket) is some(block) {
      not (old self).has_group_clear_of_those_ahead(block, result.replies)
    }
  }

  // A drive that's catching up gets its lowest missed row, or else the idle drives and the fetched
  // pieces couldn't give that. The round reports just the rows that are no longer missed.
  claim every each in result.caught_up {
    (old self).is_catching_up(each.drive)
      and (old @scheduler.lag).is_lowest_missed(each.drive, each.row)
  }

  claim every drive: Drive {
    result.caught_up.any(each => each.drive == drive)
      or not (old @scheduler).could_catch_up_beside(drive, result.reads)
  }

  claim every drive: Drive {
    every row: Int {
      @has_missed(drive, row)
        == ((old self).has_missed(drive, row) and not result.caught_up.has(CaughtUp { drive, row }))
    }
  }

  claim @work_left() == (old self).work_left() - result.replies.size - result.caught_up.size

  claim never panics except [scheduler.round_after]
  claim terminates

  proof scheduler_agrees(self)
  before: ProofOnly<Backlog> = proof_only(@scheduler.backlog)
  @scheduler.next_round()
  var reads = @scheduler.plan.reads()
  spec planned = @scheduler
  spec request_reads = reads
  proof plan_touches_only_its_picks(old self, planned, request_reads)

  catch_ups = @scheduler.end_round(edit reads)
  (number, picks) = (@scheduler.round, @scheduler.plan.picks)
  proof round_can_be_carried_out(old self, planned, request_reads, reads, catch_ups)
  carry_out(edit @drives, reads, picks, catch_ups, edit @buffers)

  replies = reply.replies_to(picks, @buffers, number, before)
  proof replies_are_fair(old self, planned, request_reads, @buffers, replies)
  Round { number, reads, replies, caught_up: catch_up.report(catch_ups) }
}

// Makes a round's reads, puts each pick's block in a buffer, and writes the rows that catch up.
inline fn carry_out(
  edit drives: Drives,
  reads: [Read],
  picks: [Pick],
  catch_ups: [CatchUp],
  edit buffers: List<Frozen<List<u8>>>,
) {
  proved require reads_each_drive_once(reads)
    and every read in reads { drives.can_read(read.drive, read.row) }
  proved require every pick in picks { can_rebuild(drives, reads, pick) }
  proved require every catch_up in catch_ups {
    can_make_piece(drives, reads, catch_up) and catch_up.drive >= drives.stored.size
  }

  claim buffers.size >= picks.size
  claim every at, pick in picks {
    is_block(buffers[at].value, drives.stored, drives.block_size, pick.block)
  }

  claim every catch_up in catch_ups { drives.is_right_in(catch_up.drive, catch_up.row) }
  claim every drive: Int {
    every row: Int {
      if (old drives).is_right_in(drive, row) { drives.is_right_in(drive, row) }
    }
  }

  claim never panics

  fetched = Fetched.new(drives, reads)
  fetched.rebuild(picks, edit buffers)
  pieces = catch_ups.map(catch_up => fetched.piece_for(catch_up))
  for at, catch_up in catch_ups {
    invariant every done in 0..at {
      drives.is_right_in(catch_ups[done].drive, catch_ups[done].row)
    }

    invariant every drive: Int {
      every row: Int {
        if (old drives).is_right_in(drive, row) { drives.is_right_in(drive, row) }
      }
    }

    drives.catch_up(catch_up.drive, catch_up.row, pieces[at])
  }
}

// Whether the next round would serve a request or catch up a row. Loop on this and not on
// waiting(), which also counts the requests that have to wait for a drive to be restored.
pub fn Mirror.has_work(self) -> Bool {
  claim result == (@can_serve_any() or @scheduler.can_catch_up_any())

  // Only a failed drive can leave a request waiting, or a drive behind, when there's no work.
  claim if @has_no_failed_drive() and not result {
    (every ticket: Int { not @is_waiting(ticket) })
      and every drive in 0..@layout.drives() { @is_working(drive) and not @is_behind(drive) }
  } by {
    scheduler.data_drives_give_all(@scheduler)
  }

  @scheduler.has_work()
}

// Returns how many requests haven't been answered.
pub fn Mirror.waiting(self) -> Size { @scheduler.waiting() }

// Takes a drive out of use. It keeps its bytes, but isn't read until it's restored.
pub fn Mirror.fail_drive(edit self, drive: Int) fails MirrorError {
  claim succeeds == (0 <= drive < @layout.drives())
  claim every each: Drive {
    @has_failed(each) == ((old self).has_failed(each) or (succeeds and each == drive))
  }

  @scheduler.fail_drive(@layout.check_drive(drive))
}

// Puts a drive back. If it has missed any rows, it has to catch up before it works again.
pub fn Mirror.restore_drive(edit self, drive: Int) fails MirrorError {
  claim succeeds == (0 <= drive < @layout.drives())
  claim every each: Drive {
    @has_failed(each) == ((old self).has_failed(each) and not (succeeds and each == drive))
  }

  @scheduler.restore_drive(@layout.check_drive(drive))
}

// Whether some XOR of the working drives gives the block.
pub fn Mirror.can_recover(self, block: Block) -> Bool fails MirrorError {
  claim succeeds == @has_block(block)
  claim if succeeds { result == @is_recoverable(block) }

  check_block(@row_counts, block)
  @scheduler.recoverable.has(@scheduler.backlog.zones, block)
}

// Works out how long requests would wait with this mirror's layout, and with two deals of plain
// copies on as many drives. All three start from the mirror's lengths, with every drive working
// and nothing waiting. After the last event, rounds go on until there's no work.
pub fn Mirror.compare(self, events: [Event]) -> Comparison fails MirrorError {
  claim terminates
  claim succeeds == @lengths().accepts_all(@layout.drives(), events)
  claim never panics except [checks.end_of_publish]
  claim if succeeds {
    result.parity.accounts_for(events)
      and result.copies.accounts_for(events)
      and result.planned.accounts_for(events)
  }

  // That function's claims give the rules for the deals, and say that the three lines are fair.
  claim if succeeds {
    last_counts = check_events(@layout, @lengths(), events)
    identical(result, comparison.compare(@layout, @lengths(), last_counts, events))
  }

  start = @lengths()
  comparison.compare(@layout, start, check_events(@layout, start, events), events)
}

fn Mirror.lengths(self) -> Lengths {
  Lengths { block_size: @drives.block_size, sizes: @drives.data_sizes }
}

// The claims above are written in terms of these definitions, which are never compiled.

// Each data drive's bytes, as last stored or published.
pub spec fn Mirror.data(self) -> [List<u8>] { @drives.stored }

// Whether some bytes are exactly a block of that data.
pub spec fn Mirror.stores(self, block: Block, bytes: [u8]) -> Bool {
  is_block(bytes, @drives.stored, @drives.block_size, block)
}

// A drive that the layout doesn't have counts as failed.
pub spec fn Mirror.has_failed(self, drive: Int) -> Bool {
  not (@is_working(drive) or @is_catching_up(drive))
}

pub spec fn Mirror.has_no_failed_drive(self) -> Bool {
  every drive in 0..@layout.drives() { not @has_failed(drive) }
}

pub spec fn Mirror.is_working(self, drive: Int) -> Bool { has_bit(@scheduler.working, drive) }

pub spec fn Mirror.is_catching_up(self, drive: Int) -> Bool {
  has_bit(@scheduler.catching_up, drive)
}

pub spec fn Mirror.has_missed(self, drive: Int, row: Int) -> Bool {
  @scheduler.lag.has_missed(drive, row)
}

pub spec fn Mirror.is_behind(self, drive: Int) -> Bool {
  any row: Int { @has_missed(drive, row) }
}

// How many requests wait, plus how many rows each drive is behind.
pub spec fn Mirror.work_left(self) -> Int { @scheduler.work_left() }

pub spec fn Mirror.was_given(self, data: [List<u8>], block_size: Int) -> Bool {
  @drives.stored == data and @drives.block_size == block_size
}

pub spec fn Mirror.has_block(self, block: Block) -> Bool { @drives.has_block(block) }

// How many tickets have been given out.
pub spec fn Mirror.tickets(self) -> Int { @scheduler.backlog.asked.size }

// The block that a ticket was given for.
pub spec fn Mirror.block_for(self, ticket: Int) -> Block? {
  @scheduler.backlog.asked.get(ticket)?.block
}

pub spec fn Mirror.urgency_of(self, ticket: Int) -> Urgency? {
  @scheduler.backlog.asked.get(ticket)?.urgency
}

// How many rounds have run since a ticket was given out.
pub spec fn Mirror.rounds_since(self, ticket: Int) -> Int {
  asked = @scheduler.backlog.asked.get(ticket) else return 0
  @scheduler.round - asked.first_round + 1
}

pub spec fn Mirror.is_waiting(self, ticket: Int) -> Bool { @scheduler.backlog.is_waiting(ticket) }

// Whether any XOR at all of the working drives gives a block.
pub spec fn Mirror.is_recoverable(self, block: Block) -> Bool {
  recovery.can_give(@layout.mixes, @row_counts, @scheduler.working, block)
}

pub spec fn Mirror.is_recoverable_request(self, ticket: Int) -> Bool {
  @is_waiting(ticket) and @block_for(ticket) is some(block) and @is_recoverable(block)
}

pub spec fn Mirror.can_serve_any(self) -> Bool {
  any ticket: Int { @is_recoverable_request(ticket) }
}

pub spec fn Mirror.is_oldest_recoverable(self, ticket: Int) -> Bool {
  @is_recoverable_request(ticket)
    and every older in 0..ticket { not @is_recoverable_request(older) }
}

pub spec fn Mirror.is_oldest_recoverable_urgent(self, ticket: Int) -> Bool {
  opaque
  @is_recoverable_request(ticket) and @urgency_of(ticket) == :urgent and every older in 0..ticket {
    not (@is_recoverable_request(older) and @urgency_of(older) == :urgent)
  }
}

// Whether no XOR gives a request's block without the group that served the oldest recoverable one.
pub spec fn Mirror.is_shut_out_by_oldest(self, ticket: Int, replies: [Reply]) -> Bool {
  opaque
  @block_for(ticket) is some(block) and any reply in replies {
    (any oldest: Int {
      @is_oldest_recoverable(oldest) and @block_for(oldest) == reply.block
    })
      and not recovery.can_give(
        @layout.mixes,
        @row_counts,
        @scheduler.working & ~reply.members,
        block,
      )
  }
}

// Whether a group of working drives gives a block, and collides with none of these replies' groups.
pub spec fn Mirror.has_group_clear_of_all(self, block: Block, replies: [Reply]) -> Bool {
  any group: DriveSet {
    recovery.gives(@layout.mixes, @row_counts, group, block)
      and group & ~@scheduler.working == 0
      and reply.keeps_clear_of(replies, group, block.row)
  }
}

// The same, but it only has to keep clear of the replies whose blocks go ahead.
pub spec fn Mirror.has_group_clear_of_those_ahead(self, block: Block, replies: [Reply]) -> Bool {
  opaque
  any group: DriveSet {
    recovery.gives(@layout.mixes, @row_counts, group, block)
      and group & ~@scheduler.working == 0
      and every reply in replies {
        reply.block.row == block.row or reply.members & group == 0 or not @goes_ahead(reply.block)
      }
  }
}

// Whether a block has an urgent request, or the oldest recoverable one.
pub spec fn Mirror.goes_ahead(self, block: Block) -> Bool {
  any ticket: Int {
    @is_waiting(ticket)
      and @block_for(ticket) == block
      and (@urgency_of(ticket) == :urgent or @is_oldest_recoverable(ticket))
  }
}
