// The scheduler's claims are written in terms of these definitions, which are never compiled.
part of scheduler

// These describe the state between rounds.

pub spec fn Scheduler.can_give(self, drives: DriveSet, block: Block) -> Bool {
  can_give(@groups.layout.mixes, @backlog.row_counts, drives, block)
}

// The requests that wait, and the rows that are missed.
pub spec fn Scheduler.work_left(self) -> Int {
  claim result >= @backlog.size

  @backlog.size + @lag.total()
}

// Whether a drive would miss a publish to a data drive.
pub spec fn Scheduler.would_miss(self, drive: Int, data_drive: Int) -> Bool {
  drive >= @groups.layout.data_drives
    and @groups.layout.includes(drive, data_drive)
    and not has_bit(@working, drive)
}

// These describe what a round has chosen.

// Whether the round so far is sound, if it started with this backlog.
pub spec fn Scheduler.has_planned_from(self, before: Backlog) -> Bool {
  @plan.working == @working
    and are_moved(before, @plan.picks, @backlog)
    and are_sound(@plan.picks, @groups.layout.mixes, @backlog.row_counts)
    and tracks_wanted_rows(@plan, @backlog)
    and every open in @plan.open_rows { has_row(@backlog.row_counts, open.row) }
}

pub spec fn are_sound(picks: [Pick], mixes: [DriveSet], row_counts: [Size]) -> Bool {
  every pick in picks { gives(mixes, row_counts, pick.group, pick.block) }
}

// Whether the picks hold exactly the waitlists that have left a backlog, each once.
pub spec fn are_moved(before: Backlog, picks: [Pick], after: Backlog) -> Bool {
  opaque
  before.has_waitlists_of(picks)
    and before.size == after.size + picks.sum(pick => pick.waitlist.size())
    and (every pick in picks { not after.is_wanted(pick.block) })
    and every block: Block {
      identical(after.waitlist_for(block), before.waitlist_for(block))
        or any pick in picks { pick.block == block }
    }
}

// Whether the idle drives and the pieces that are fetched can recover a block.
pub spec fn Scheduler.can_still_serve(self, block: Block) -> Bool {
  @can_give(@plan.usable_for(block.row), block)
}

pub spec fn Scheduler.is_done_with(self, block: Block) -> Bool {
  not (@backlog.is_wanted(block) and @can_still_serve(block))
}

// Whether each group for an urgent block that still waits collides with a pick that goes ahead.
pub spec fn Scheduler.puts_urgent_first(self, before: Backlog) -> Bool {
  opaque
  every block: Block {
    every group: DriveSet {
      if @backlog.urgent.is_wanted(block)
          and gives(@groups.layout.mixes, @backlog.row_counts, group, block)
          and group & ~@working == 0 {
        any pick in @plan.picks {
          pick.block.row != block.row
            and pick.group & group != 0
            and before.goes_ahead(pick.block, @recoverable)
        }
      }
    }
  }
}

// Whether the oldest urgent request is served, unless the oldest request of all left it no group.
pub spec fn Scheduler.serves_oldest_urgent(self, before: Backlog) -> Bool {
  opaque
  every ticket: Int {
    if before.is_oldest_urgent_among(ticket, @recoverable)
        and @backlog.is_wanted(before.asked[ticket].block) {
      @first_pick_shuts_out(before.asked[ticket].block)
        and before.has_oldest_among(@plan.picks[0].block, @recoverable)
    }
  }
}

pub spec fn Scheduler.first_pick_shuts_out(self, block: Block) -> Bool {
  not @plan.picks.is_empty() and not @can_give(@working & ~@plan.picks[0].group, block)
}

pub spec fn are_stored(picks: [Pick], row_counts: [Size]) -> Bool {
  every pick in picks { has_row(row_counts, pick.block.row) }
}

// These describe a round that's partly chosen. Only its own steps and their lemmas use them.

spec fn tracks_wanted_rows(round: Plan, backlog: Backlog) -> Bool {
  every block: Block {
    if backlog.is_wanted(block) { round.is_tracking(block.row) }
  }
}

spec fn Scheduler.is_done_in(self, urgency: Urgency, block: Block) -> Bool {
  not (@backlog.is_wanted_as(urgency, block) and @can_still_serve(block))
}

spec fn Scheduler.is_done_with_row(self, urgency: Urgency, row: Int) -> Bool {
  every block: Block {
    if block.row == row { @is_done_in(urgency, block) }
  }
}

spec fn Scheduler.has_no_use_for_idle_drives(self, urgency: Urgency) -> Bool {
  every block: Block {
    if @backlog.is_wanted_as(urgency, block) { not @can_give(@plan.idle(), block) }
  }
}

// What stays true as a round goes on.
spec fn Scheduler.follows(self, earlier: Scheduler) -> Bool {
  @backlog.size <= earlier.backlog.size
    and @plan.keeps_open_rows_of(earlier.plan)
    and @plan.keeps_picks_of(earlier.plan)
    and @plan.idle() & ~earlier.plan.idle() == 0
    and (every block: Block {
      if @can_still_serve(block) { earlier.can_still_serve(block) }
    })
    and (every block: Block {
      if @backlog.ordinary.is_wanted(block) { earlier.backlog.ordinary.is_wanted(block) }
    })
    and (every block: Block {
      if @backlog.urgent.is_wanted(block) { earlier.backlog.urgent.is_wanted(block) }
    })
}

// The same, if it has since served only blocks in one lane.
spec fn Scheduler.follows_in(self, urgency: Urgency, earlier: Scheduler) -> Bool {
  @follows(earlier) and every block: Block {
    @backlog.is_wanted(block) == earlier.backlog.is_wanted(block)
      or earlier.backlog.is_wanted_as(urgency, block)
  }
}

// Whether it has since served only this block.
spec fn Scheduler.has_only_served(self, served: Block, earlier: Scheduler) -> Bool {
  every block: Block {
    @backlog.is_wanted(block) == earlier.backlog.is_wanted(block) or block == served
  }
}

// Whether each block that the round has served had an urgent request, or the oldest one.
spec fn Scheduler.has_only_served_those_ahead(self, before: Backlog) -> Bool {
  every block: Block {
    @backlog.is_wanted(block) == before.is_wanted(block) or before.goes_ahead(block, @recoverable)
  }
}

// Whether each group of working drives that gives a block collides with a pick for another row.
spec fn Scheduler.is_shut_out(self, block: Block) -> Bool {
  opaque
  every group: DriveSet {
    if gives(@groups.layout.mixes, @backlog.row_counts, group, block)
        and group & ~@plan.working == 0 {
      any pick in @plan.picks { pick.block.row != block.row and pick.group & group != 0 }
    }
  }
}

// These describe catching up.

// Whether a drive is catching up, and any XOR of the working drives gives its lowest missed row.
pub spec fn Scheduler.can_catch_up(self, drive: Int) -> Bool {
  has_bit(@catching_up, drive)
    and can_give_piece(
      @groups.layout.mixes,
      @backlog.row_counts,
      @working,
      drive,
      @lag.next_row(drive),
    )
}

pub spec fn Scheduler.can_catch_up_any(self) -> Bool {
  any drive in 0..max_drives { @can_catch_up(drive) }
}

// The same, but without the drives that read another row.
pub spec fn Scheduler.could_catch_up_beside(self, drive: Int, reads: [Read]) -> Bool {
  has_bit(@catching_up, drive)
    and could_catch_up_beside(
      @groups.layout.mixes,
      @backlog.row_counts,
      @working,
      reads,
      drive,
      @lag.next_row(drive),
    )
}

pub spec fn Scheduler.allows(self, catch_up: CatchUp, reads: [Read]) -> Bool {
  has_bit(@catching_up, catch_up.drive)
    and @lag.is_lowest_missed(catch_up.drive, catch_up.row)
    and catch_up.drive >= @backlog.row_counts.size
    and has_row(@backlog.row_counts, catch_up.row)
    and catch_up.is_made_from(reads, @groups.layout.mixes, @backlog.row_counts, @working)
}

// Whether just these rows have stopped being missed, and no drive has failed or been restored.
pub spec fn Scheduler.has_caught_up(self, before: Scheduler, catch_ups: [CatchUp]) -> Bool {
  @failed() == before.failed()
    and @lag.total() == before.lag.total() - catch_ups.size
    and every drive: Int {
      every row: Int {
        @lag.has_missed(drive, row)
          == (before.lag.has_missed(drive, row)
            and not any catch_up in catch_ups { catch_up.drive == drive and catch_up.row == row })
      }
    }
}
