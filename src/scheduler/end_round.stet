// Ends a round by catching up missed rows. This is step 5 of "How a round is chosen" in README.md.
part of scheduler

// Gives what the round's requests have left to the drives that are catching up, and puts those that
// finish back to work. It's given the plan's reads, and adds its own.
pub fn Scheduler.end_round(edit self, edit reads: List<Read>) -> List<CatchUp> {
  spec before = old self
  proved require are_allowed(reads, @backlog.row_counts, @working)
  claim are_allowed(reads, @backlog.row_counts, before.working) and plan.extends(reads, old reads)
  claim catch_up.are_in_order(result)
    and every catch_up in result { before.allows(catch_up, reads) }
  claim if result.is_empty() { reads == old reads }
  claim if (old reads).is_empty() { result.is_empty() == not before.can_catch_up_any() }
  claim every drive in 0..max_drives {
    has_catch_up_for(result, drive) or not before.could_catch_up_beside(drive, reads)
  }

  claim @has_caught_up(before, result)
  claim never panics
  claim terminates

  catch_ups =
    catch_up.choose(@groups.layout, @backlog.row_counts, @lag, @catching_up, @working, edit reads)
  prove every catch_up in catch_ups {
    before.allows(catch_up, reads) and before.can_catch_up(catch_up.drive)
  }

  prove catch_ups.is_empty() or before.can_catch_up(catch_ups[0].drive)
  prove every drive in 0..max_drives {
    if reads.is_empty() and before.can_catch_up(drive) {
      before.could_catch_up_beside(drive, reads)
    }
  }

  for done, CatchUp { drive, .. } in catch_ups {
    invariant every later in done..catch_ups.size {
      has_bit(@catching_up, catch_ups[later].drive)
        and @lag.next_row(catch_ups[later].drive) == catch_ups[later].row
    }

    @mark_caught_up(drive)
  }

  catch_ups
}

fn Scheduler.mark_caught_up(edit self, drive: Drive) {
  proved require has_bit(@catching_up, drive)
  claim @failed() == (old self).failed() and @lag.total() == (old @lag).total() - 1
  claim every other: Drive {
    other == drive
      or (has_bit(@catching_up, other) == has_bit(old @catching_up, other)
        and @lag.next_row(other) == (old @lag).next_row(other))
  }

  claim every other: Int {
    every row: Int {
      @lag.has_missed(other, row)
        == ((old @lag).has_missed(other, row)
          and not (other == drive and row == (old @lag).next_row(drive)))
    }
  }

  claim never panics

  @lag.catch_up(drive)
  if not drive_set.has(@lag.behind, drive) {
    @catching_up &= ~only(drive)
    @set_working(drive, true)
  }
}

// Ends a round, for a caller that only needs to know how many drives it read. Most rounds have
// nothing to catch up, and then the reads needn't be listed.
pub inline fn Scheduler.end_round_and_count_reads(edit self) -> Int {
  proved require @plan.working == @working and are_stored(@plan.picks, @backlog.row_counts)
  claim 0 <= result <= max_drives
  claim @lag.total()
    <= (old @lag).total() - Int(@plan.picks.is_empty() and (old self).can_catch_up_any())
  claim never panics
  claim terminates

  if @catching_up == 0 { return @read_count() }
  var reads = @plan.reads()
  prove reads.is_empty() or reads[0].is_for(@plan.picks)
  _ = @end_round(edit reads)
  proof plan.no_more_reads_than_drives(reads)
  reads.size
}
