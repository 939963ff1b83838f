// Decides which requests each round serves, and from which drives. It never touches a block's
// bytes.
//
// This file keeps what lasts between rounds: the requests, and each drive's state. A round is
// next_round, whose steps are in scheduler/plan_round.stet, and then end_round, which is in
// scheduler/end_round.stet.
import ./backlog { Backlog }
import ./block { Block, has_row }
import ./catch_up {
  CatchUp, are_allowed, could_catch_up_beside, has_catch_up_for, misses_only_parity,
}
import ./drive_set { Drive, DriveSet, first_drives, is_below, max_drives, members, only }
import ./drives { BlockSize, falls_in }
import ./groups { Groups }
import ./lag { Lag }
import ./lane { Place }
import ./layout { Layout }
import ./plan { Pick, Plan, Read }
import ./recovery { can_give, can_give_piece, ended_by, gives }
import ./request { Asked, Urgency }
import ./zones { BlockSet, Zones }

part scheduler/plan_round, scheduler/end_round, scheduler/terms, proofs/scheduler

pub type Scheduler {
  pub readonly groups: Groups,
  pub readonly backlog: Backlog,
  pub readonly lag: Lag,
  pub readonly working: DriveSet,
  pub readonly catching_up: DriveSet = 0,  // A drive that's in neither set has failed.
  pub readonly recoverable: BlockSet,      // The blocks that the working ones can recover.
  pub readonly round: Int = 0,             // The latest round's number. The first is 1.
  pub readonly plan: Plan,                 // What the latest round served.
}
  claim is_below(@working, @groups.layout.mixes.size) and @round >= 0
  claim @backlog.row_counts.size == @groups.layout.data_drives
  claim @recoverable.fits(@backlog.zones.starts)
  claim every block: Block {
    if block.is_in(@backlog.row_counts) {
      @recoverable.covers(@backlog.zones.starts, block) == @can_give(@working, block)
    }
  }
  claim @lag.drives() == @groups.layout.mixes.size and misses_only_parity(@lag, @backlog.row_counts)
  claim @working & @lag.behind == 0 and @catching_up & ~@lag.behind == 0
  claim every asked in @backlog.asked { 1 <= asked.first_round <= @round + 1 }

pub fn Scheduler.new(layout: Layout, row_counts: [Size]) -> Scheduler {
  require row_counts.size == layout.data_drives
  claim identical(result.groups.layout, layout) and result.backlog.row_counts == row_counts
  claim result.backlog.asked.is_empty() and result.backlog.size == 0 and result.round == 0
  claim every drive: Drive { has_bit(result.working, drive) == (drive < layout.drives()) }
  claim result.lag.behind == 0

  working = first_drives(layout.drives())
  backlog = Backlog.new(row_counts)
  var groups = Groups.new(layout)
  recoverable = recoverable_blocks(edit groups, backlog.zones, working)
  lag = Lag.new(layout.drives())
  Scheduler { groups, backlog, lag, working, recoverable, plan: Plan.new(working) }
}

// Adds a request, and returns its ticket.
pub inline fn Scheduler.request(edit self, block: Block, urgency: Urgency = :ordinary) -> Int {
  proved require block.is_in(@backlog.row_counts)
  claim result == old @backlog.asked.size and @backlog.size == old @backlog.size + 1
  claim @backlog.asked == old @backlog.asked + [Asked { block, first_round: @round + 1, urgency }]
  claim every ticket: Int {
    @backlog.is_waiting(ticket) == ((old @backlog).is_waiting(ticket) or ticket == result)
  }

  @backlog.add(block, round_after(@round), urgency)
}

// Notes a publish of a data drive's bytes from start up to, but not including, end.
pub fn Scheduler.publish(edit self, drive: Drive, start: Size, end: Size, block_size: BlockSize) {
  proved require drive < @backlog.row_counts.size and start <= end
  claim @backlog.row_counts
    == if start == end {
      old @backlog.row_counts
    } else {
      (old @backlog.row_counts).with_item_at(
        drive,
        max((old @backlog.row_counts)[drive], end.ceil_div(block_size)),
      )
    }

  claim every block: Block {
    identical(@backlog.waitlist_for(block), (old @backlog).waitlist_for(block))
  }

  claim every other: Int {
    every row: Int {
      @lag.has_missed(other, row)
        == ((old @lag).has_missed(other, row)
          or (@would_miss(other, drive) and falls_in(start, end, row, block_size)))
    }
  }

  claim never panics

  if start == end { return }
  (first_row, end_row) = (start / block_size, end.ceil_div(block_size))
  if end_row > @backlog.row_counts[drive] {
    @backlog.grow(drive, end_row)
    @recoverable = recoverable_blocks(edit @groups, @backlog.zones, @working)
  }

  prove every row: Int {
    falls_in(start, end, row, block_size) == (first_row <= row < end_row)
  }

  prove every row in first_row..end_row { has_row(@backlog.row_counts, row) }
  mixes = @groups.layout.mixes
  for parity in @groups.layout.data_drives..mixes.size {
    invariant @lag.drives() == mixes.size
      and @working & @lag.behind == 0
      and @catching_up & ~@lag.behind == 0
    invariant every other: Int {
      every row: Int {
        @lag.has_missed(other, row)
          == ((old @lag).has_missed(other, row)
            or (other < parity and @would_miss(other, drive) and first_row <= row < end_row))
      }
    }

    if drive_set.has(mixes[parity], drive) and not drive_set.has(@working, parity) {
      @lag.miss(parity, first_row, end_row)
    }
  }
}

pub fn Scheduler.fail_drive(edit self, drive: Drive) {
  proved require drive < @groups.layout.mixes.size
  claim @working == old @working & ~(u64(1) << drive)
  claim @catching_up == old @catching_up & ~(u64(1) << drive)

  @catching_up &= ~only(drive)
  @set_working(drive, false)
}

pub fn Scheduler.restore_drive(edit self, drive: Drive) {
  proved require drive < @groups.layout.mixes.size
  claim @working == old @working | ((u64(1) << drive) & ~@lag.behind)
  claim @catching_up == old @catching_up | ((u64(1) << drive) & @lag.behind)

  if drive_set.has(@lag.behind, drive) {
    @catching_up |= only(drive)
  } else {
    @set_working(drive, true)
  }
}

pub fn Scheduler.failed(self) -> DriveSet { ~(@working | @catching_up) }

fn Scheduler.set_working(edit self, drive: Drive, is_working: Bool) {
  proved require drive < @groups.layout.mixes.size
  proved require not (is_working and has_bit(@lag.behind, drive))
  claim @working
    == if is_working { old @working | (u64(1) << drive) } else { old @working & ~(u64(1) << drive) }

  @working = if is_working { @working | only(drive) } else { @working & ~only(drive) }
  @recoverable = recoverable_blocks(edit @groups, @backlog.zones, @working)
}

// Finds the first zone in which each data drive can be recovered. Unless too many drives have
// failed, that's zone 0 for all of them.
fn recoverable_blocks(edit groups: Groups, zones: Zones, working: DriveSet) -> BlockSet {
  spec mixes = (old groups).layout.mixes
  proved require is_below(working, mixes.size)
    and zones.row_counts.size == groups.layout.data_drives
  claim result.fits(zones.starts)
  claim every block: Block {
    if block.is_in(zones.row_counts) {
      result.covers(zones.starts, block) == can_give(mixes, zones.row_counts, working, block)
    }
  }

  var found = BlockSet { drives: 0 }
  for zone, ended in zones.ended {
    invariant every block: Block {
      if block.is_in(zones.row_counts)
          and (has_bit(found.drives, block.drive)
            or (zones.starts.get(zone) else Int.max_value()) > block.row) {
        found.covers(zones.starts, block) == can_give(mixes, zones.row_counts, working, block)
      }
    }

    missing = first_drives(groups.layout.data_drives) & ~ended & ~found.drives
    if missing == 0 { break }
    regained = missing & groups.isolated_by(working | ended)
    proof zone_is_recovered(mixes, zones, working, zone)
    spec earlier = found
    for drive in members(regained) {
      invariant found.drives == earlier.drives and _rest.remaining & ~regained == 0
      invariant every each, first in found.first_zones {
        first
          == if has_bit(regained, each) and not has_bit(_rest.remaining, each) {
            zone
          } else {
            earlier.first_zones[each]
          }
      }

      found.first_zones[drive] = zone
    }

    found.drives |= regained
  }

  found
}

pub fn Scheduler.waiting(self) -> Size { @backlog.size }

// Whether the next round would serve a request or catch up a row.
pub fn Scheduler.has_work(self) -> Bool {
  claim result == (@can_serve() or @can_catch_up_any())
  claim never panics

  @can_serve()
    or catch_up.can_catch_up_any(@groups.layout, @backlog.row_counts, @lag, @catching_up, @working)
}

// Whether the next round would serve a request.
pub fn Scheduler.can_serve(self) -> Bool {
  claim result == any ticket: Int { @backlog.is_waiting_for(ticket, @recoverable) }
  claim never panics

  oldest = @backlog.oldest_among(@recoverable) else return false
  prove @backlog.waitlist_for(oldest) is some(waitlist)
    and @backlog.is_waiting_for(waitlist.first.ticket, @recoverable)
  true
}

// Returns how many drives the latest round read for its requests.
pub fn Scheduler.read_count(self) -> Int { @plan.busy.count_ones() }

// Plans the next round's requests, and takes them out of the backlog. end_round has to follow.
// Counting the round is left out of plan_round, so that it can claim never to panic.
pub inline fn Scheduler.next_round(edit self) {
  claim @working == old @working and @round == old @round + 1

  @round = round_after(@round)
  @plan_round()
}

// This panics if an Int can't count the rounds, which would take centuries.
inline fn round_after(round: Int) -> Int { round + 1 }
