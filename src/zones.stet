// Cuts the rows into zones, with a cut wherever a data drive ends. The same groups give each of a
// drive's blocks in one zone, and they all still work in later ones, where more drives have ended.
// If the drives have equally many rows, those are all in zone 0.
import ./block { Block }
import ./drive_set { DriveSet, max_drives, only }
import ./recovery { ended_by }

// The last zone starts where the longest drive ends, so it has no blocks.
pub type Zones {
  pub readonly starts: List<Size>,     // Each zone's first row.
  pub readonly ended: List<DriveSet>,  // The data drives that have no blocks in each zone.
  pub readonly row_counts: ProofOnly<List<Size>>,
}
  claim are_starts(@starts) and @ended.size == @starts.size and @row_counts.size <= max_drives
  claim every count in @row_counts { count <= @starts[@starts.size - 1] }
  claim every zone, ended in @ended { ended == ended_by(@row_counts, @starts[zone]) }
  claim every zone in 0..@starts.size - 1 {
    every count in @row_counts { count <= @starts[zone] or count >= @starts[zone + 1] }
  }

pub spec fn are_starts(starts: [Size]) -> Bool {
  starts.size > 0 and starts[0] == 0 and every j in 0..starts.size {
    every i in 0..j { starts[i] < starts[j] }
  }
}

pub spec fn is_in_zone(starts: [Size], zone: Int, row: Int) -> Bool {
  0 <= zone < starts.size - 1 and starts[zone] <= row < starts[zone + 1]
}

pub fn Zones.new(row_counts: [Size]) -> Zones {
  require row_counts.size <= max_drives
  claim result.row_counts == row_counts

  var starts: List<Size> = [0]
  for count in row_counts.sorted() {
    if count > starts[starts.size - 1] { starts.push(count) }
  }

  Zones {
    ended: starts.map(start => drives_ended_by(row_counts, start)),
    starts,
    row_counts: proof_only(row_counts),
  }
}

pub fn drives_ended_by(row_counts: [Size], row: Int) -> DriveSet {
  require row_counts.size <= max_drives
  claim result == ended_by(row_counts, row)

  var ended: DriveSet = 0
  for drive, count in row_counts {
    if count <= row { ended |= only(drive) }
  }

  ended
}

// Returns the zone that a block is in.
pub inline fn Zones.of(self, block: Block) -> Size {
  proved require block.is_in(@row_counts)
  claim never panics
  claim is_in_zone(@starts, result, block.row)
    and @ended[result] == ended_by(@row_counts, block.row)

  if block.row < @starts[1] { return 0 }
  @of_row(block.row)
}

// Returns the zone that a row is in, which is the last if no drive has that row.
pub inline fn Zones.of_row(self, row: Size) -> Size {
  @starts.partition_point(start => start <= row) - 1
}

// The blocks of some data drives, each from one zone on. What any drives can give is such a set.
pub data BlockSet { drives: DriveSet, first_zones: [Size; max_drives] = [0; max_drives] }

pub spec fn BlockSet.covers(self, starts: [Size], block: Block) -> Bool {
  has_bit(@drives, block.drive)
    and starts.get(@first_zones[block.drive]) is some(start)
    and start <= block.row
}

pub spec fn BlockSet.fits(self, starts: [Size]) -> Bool {
  every zone in @first_zones { zone < starts.size }
}

pub spec fn BlockSet.zones_left(self, starts: [Size]) -> Int {
  claim result >= 0

  @first_zones.sum(zone => max(0, starts.size - zone))
}

pub fn BlockSet.has(self, zones: Zones, block: Block) -> Bool {
  proved require @fits(zones.starts) and block.is_in(zones.row_counts)
  claim result == @covers(zones.starts, block)

  drive_set.has(@drives, block.drive) and zones.starts[@first_zones[block.drive]] <= block.row
}

// Leaves a block's drive with just its blocks in later zones.
pub inline fn BlockSet.pass_over(edit self, zones: Zones, block: Block) {
  proved require @fits(zones.starts) and block.is_in(zones.row_counts)
  proved require @covers(zones.starts, block)
  claim never panics
  claim @fits(zones.starts) and @zones_left(zones.starts) < (old self).zones_left(zones.starts)
  claim every other: Block {
    if other.is_in(zones.row_counts) and (old self).covers(zones.starts, other) {
      @covers(zones.starts, other)
        or (other.drive == block.drive
          and ended_by(zones.row_counts, other.row) & ~ended_by(zones.row_counts, block.row) == 0)
    }
  }

  next = zones.of(block) + 1
  @first_zones[block.drive] = next
  @drives &= ~(only(block.drive) & zones.ended[next])
}
