// Finds a group that recovers a block from the drives that a round can still use.
//
// Most requests are met from a short table of small groups, at one AND for each. Elimination
// handles the rest, so a group is never missed, however oddly the drives have failed.
import ./drive_set { Drive, DriveSet, first_drives, is_within, members, only }
import ./layout { Layout }
import ./span { Span }

// How to recover one data drive.
type Target {
  holders: DriveSet,  // The drives whose mixes include it. Every group has at least one of them.
  small_groups: List<DriveSet>,  // Smallest first, starting with the drive itself.
}

pub type Groups {
  mixes: List<DriveSet>,
  targets: List<Target>,
  scratch: Span,

  // A round may turn many requests down in a row, so the idle drives' span is kept until they
  // change.
  idle_span: Span,
  spanned: DriveSet = 0,
}

pub fn Groups.new(layout: Layout) -> Groups {
  targets = List.filled_by(layout.data_drives, target => tabulate(layout.mixes, target))
  empty = Span.new(first_drives(layout.data_drives))
  Groups { mixes: layout.mixes, targets, scratch: empty, idle_span: empty }
}

// Lists every group of one or two drives, and each parity together with its other data drives.
fn tabulate(mixes: [DriveSet], target: Drive) -> Target {
  var holders: DriveSet = 0, small_groups = List<DriveSet>()
  for drive, mix in mixes {
    if not drive_set.has(mix, target) { continue }
    holders |= only(drive)
    others = mix ^ only(target)
    small_groups.push_unique(only(drive) | others)
    for partner, partner_mix in mixes {
      if partner_mix == others { small_groups.push_unique(only(drive) | only(partner)) }
    }
  }

  small_groups.sort_by(group => group.count_ones())
  Target { holders, small_groups }
}

// Returns a group for a data drive's block, or none if there isn't one. It may use the idle drives,
// and the drives whose pieces of that block's row have been fetched, which cost nothing more.
pub inline fn Groups.choose(
  edit self,
  target: Drive,
  idle: DriveSet,
  fetched: DriveSet,
) -> DriveSet? {
  if @targets[target].holders & (idle | fetched) == 0 { return none }
  if fetched != 0 { return @choose_with_reuse(target, idle, fetched) }

  for group in @targets[target].small_groups {
    if is_within(group, idle) { return group }
  }

  @span_idle(idle)
  @idle_span.group_for(target)
}

fn Groups.span_idle(edit self, idle: DriveSet) {
  if idle == @spanned { return }
  @idle_span.clear()
  @idle_span.add(@mixes, idle)
  @spanned = idle
}

fn Groups.choose_with_reuse(
  edit self,
  target: Drive,
  idle: DriveSet,
  fetched: DriveSet,
) -> DriveSet? {
  @span_idle(idle)
  if not @idle_span.would_recover(@mixes, fetched, target) { return none }

  @scratch.clear()
  @scratch.add(@mixes, fetched)
  if @scratch.group_for(target) is some(free) { return free }

  var cheapest: DriveSet? = none, fewest_reads = Int.max_value()
  for group in @targets[target].small_groups {
    reads = (group & ~fetched).count_ones()
    if is_within(group, idle | fetched) and reads < fewest_reads {
      (cheapest, fewest_reads) = (group, reads)
    }
  }

  if cheapest is not none { return cheapest }
  @scratch.add(@mixes, idle)
  @scratch.group_for(target)
}

// Returns the data drives that the working drives can recover.
pub fn Groups.recoverable(edit self, working: DriveSet) -> DriveSet {
  var found: DriveSet = 0
  @scratch.clear()
  @scratch.add(@mixes, working)
  for target in members(first_drives(@targets.size)) {
    if @scratch.group_for(target) is not none { found |= only(target) }
  }

  found
}

// Returns the groups that a round uses if all of its requests are for different rows of one drive.
pub fn Groups.separate(edit self, target: Drive) -> List<DriveSet> {
  var idle = first_drives(@mixes.size), found = List<DriveSet>()
  while @choose(target, idle, 0) is some(group) {
    found.push(group)
    idle &= ~group
  }

  found
}
