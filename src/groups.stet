// Finds a group that isolates a data drive, among the drives that a round can still use.
//
// Most requests are met from a short table of small groups, at one AND for each. Elimination
// handles the rest, so a group is never missed, however oddly the drives have failed.
import ./drive_set { Drive, DriveSet, first_drives, is_below, is_within, max_drives, members, only }
import ./layout { Layout }
import ./recovery { can_isolate, isolates }
import ./span { Span }

// How to isolate one data drive.
type Target {
  holders: DriveSet,  // The drives whose mixes include it. Every group has at least one of them.
  small_groups: List<DriveSet>,  // Smallest first, starting with the drive itself.
}

pub type Groups {
  pub readonly layout: Layout,
  targets: List<Target>,
  scratch: Span,

  // A round may turn many requests down in a row, so the idle drives' span is kept until they
  // change.
  idle_span: Span,
  spanned: DriveSet = 0,
}
  claim @targets.size == @layout.data_drives
  claim every drive, target in @targets { target.is_for(@layout.mixes, drive) }
  claim @scratch.mixes == @layout.mixes and @idle_span.mixes == @layout.mixes
  claim @idle_span.added == @spanned

spec fn Target.is_for(self, mixes: [DriveSet], target: Int) -> Bool {
  recovery.has_holders(mixes, @holders, target)
    and every group in @small_groups { isolates(mixes, group, target) }
}

pub fn Groups.new(layout: Layout) -> Groups {
  claim identical(result.layout, layout)

  targets = List.filled_by(layout.data_drives, target => tabulate(layout, target))
  empty = Span.new(layout.mixes, first_drives(layout.data_drives))
  Groups { layout, targets, scratch: empty, idle_span: empty }
}

// Lists every group of one or two drives, and each parity together with its other data drives.
fn tabulate(layout: Layout, target: Drive) -> Target {
  claim result.is_for(layout.mixes, target)

  mixes = layout.mixes
  var holders: DriveSet = 0, small_groups = List<DriveSet>()
  for drive, mix in mixes {
    invariant every group in small_groups { isolates(mixes, group, target) }

    if not drive_set.has(mix, target) { continue }
    holders |= only(drive)
    others = mix ^ only(target)
    proof recovery.mix_of_data_drives(mixes, others)
    proof recovery.holder_completes(mixes, drive, others, target)
    small_groups.push_unique(only(drive) | others)
    for partner, partner_mix in mixes {
      if partner_mix != others { continue }
      proof recovery.mix_of_one(mixes, partner)
      proof recovery.holder_completes(mixes, drive, u64(1) << partner, target)
      small_groups.push_unique(only(drive) | only(partner))
    }
  }

  small_groups.sort_by(group => group.count_ones())
  Target { holders, small_groups }
}

// Returns a group for a data drive's block, or none if there isn't one. It may use the idle drives,
// and the drives whose pieces of that block's row have been fetched or are empty, which cost
// nothing more.
pub inline fn Groups.choose(
  edit self,
  target: Drive,
  idle: DriveSet,
  fetched: DriveSet,
) -> DriveSet? {
  proved require is_below(idle | fetched, @layout.mixes.size)
  claim is_answer(result, @layout.mixes, idle | fetched, target)

  if @targets[target].holders & (idle | fetched) == 0 {
    proof recovery.needs_a_holder(@layout.mixes, @targets[target].holders, idle | fetched, target)
    return none
  }

  if fetched != 0 { return @choose_with_reuse(target, idle, fetched) }

  for group in @targets[target].small_groups {
    if is_within(group, idle) { return group }
  }

  @span_idle(idle)
  @idle_span.group_for(target)
}

// Whether it's a group of the usable drives that isolates the target, or none if there isn't one.
spec fn is_answer(found: DriveSet?, mixes: [DriveSet], usable: DriveSet, target: Int) -> Bool {
  group = found else return not can_isolate(mixes, usable, target)
  group & ~usable == 0 and isolates(mixes, group, target)
}

fn Groups.span_idle(edit self, idle: DriveSet) {
  proved require is_below(idle, @layout.mixes.size)
  claim @spanned == idle

  if idle == @spanned { return }
  @idle_span.clear()
  @idle_span.add(@layout.mixes, idle)
  @spanned = idle
}

fn Groups.choose_with_reuse(
  edit self,
  target: Drive,
  idle: DriveSet,
  fetched: DriveSet,
) -> DriveSet? {
  proved require is_below(idle | fetched, @layout.mixes.size)
  claim is_answer(result, @layout.mixes, idle | fetched, target)

  @span_idle(idle)
  if not @idle_span.would_isolate(@layout.mixes, fetched, target) { return none }

  @scratch.clear()
  @scratch.add(@layout.mixes, fetched)
  if @scratch.group_for(target) is some(free) { return free }

  var cheapest: DriveSet? = none, fewest_reads = Int.max_value()
  for group in @targets[target].small_groups {
    invariant cheapest is none or is_answer(cheapest, @layout.mixes, idle | fetched, target)

    reads = (group & ~fetched).count_ones()
    if is_within(group, idle | fetched) and reads < fewest_reads {
      (cheapest, fewest_reads) = (group, reads)
    }
  }

  if cheapest is not none { return cheapest }
  @scratch.add(@layout.mixes, idle)
  @scratch.group_for(target)
}

// Returns the data drives that the working drives can isolate.
pub fn Groups.isolated_by(edit self, working: DriveSet) -> DriveSet {
  proved require is_below(working, @layout.mixes.size)
  claim every drive in 0..max_drives {
    has_bit(result, drive)
      == (drive < @layout.data_drives and can_isolate(@layout.mixes, working, drive))
  }

  var found: DriveSet = 0
  @scratch.clear()
  @scratch.add(@layout.mixes, working)
  for target in 0..@targets.size {
    invariant every drive in 0..max_drives {
      has_bit(found, drive) == (drive < target and can_isolate(@layout.mixes, working, drive))
    }

    if @scratch.group_for(target) is not none { found |= only(target) }
  }

  found
}

// Returns the groups that a round uses if all of its requests are for different rows of one drive,
// and no drive has ended.
pub fn Groups.separate(edit self, target: Drive) -> List<DriveSet> {
  var idle = first_drives(@layout.mixes.size), found = List<DriveSet>()
  while @choose(target, idle, 0) is some(group) {
    found.push(group)
    idle &= ~group
  }

  found
}
