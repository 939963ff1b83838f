// Says which XOR combination each drive stores.
//
// Drives are numbered from 0, with the data drives first. Row r of each other drive is the XOR of
// row r of some of the data drives.
import ./drive_set { Drive, DriveSet, first_drives, is_below, max_drives, members, only }
import ./groups { Groups }
import ./mirror_error { MirrorError }

pub type Layout { pub readonly data_drives: Size, internal readonly mixes: List<DriveSet> }
  where 1 <= data_drives <= mixes.size <= max_drives
  claim every drive in 0..@data_drives { @mixes[drive] == u64(1) << drive }
  claim every mix in @mixes { is_below(mix, @data_drives) }

pub type LayoutError =
  | no_data_drives
  | too_many_drives
  | empty_parity(Int)
  | unknown_data_drive(Int)
  | repeated_data_drive(Int)

LayoutError is Shown {
  fn text(self) -> Text {
    match self {
      :no_data_drives => "a layout needs at least one data drive"
      :too_many_drives => "a layout can have at most {max_drives} drives"
      :empty_parity(at) => "parity {at} lists no data drives"
      :unknown_data_drive(drive) => "a parity lists drive {drive}, which isn't a data drive"
      :repeated_data_drive(drive) => "a parity lists drive {drive} twice, which would cancel it"
    }
  }
}

// Stores every XOR of the data drives. With k of those, from 1 to 6, that takes 2^k - 1 drives, and
// gives each block 2^(k - 1) separate groups of one or two drives.
pub fn Layout.simplex(data_drives: Int) -> Layout fails LayoutError {
  if data_drives < 1 { fail :no_data_drives }
  if data_drives > max_drives.trailing_zeros() { fail :too_many_drives }

  var parities = List<DriveSet>()
  for mix in 1..=first_drives(data_drives) {
    if not mix.is_power_of_two() { parities.push(mix) }
  }

  Layout.of_mixes(data_drives, parities)
}

// Sets width * height data drives out in a grid, and adds a parity drive for each line across and
// each line down. That gives each block three separate groups, for much less space than a simplex.
pub fn Layout.grid(width: Int, height: Int) -> Layout fails LayoutError {
  if width < 1 or height < 1 { fail :no_data_drives }
  if max(width, height) > max_drives { fail :too_many_drives }

  across = List.filled_by(height, y => List.filled_by(width, x => y * width + x))
  down = List.filled_by(width, x => List.filled_by(height, y => y * width + x))
  Layout.custom(width * height, across + down)
}

// Adds a drive for each list in parities, which stores the XOR of the data drives in that list.
pub fn Layout.custom(data_drives: Int, parities: [List<Int>]) -> Layout fails LayoutError {
  if data_drives < 1 { fail :no_data_drives }
  if data_drives > max_drives - parities.size { fail :too_many_drives }

  var mixes = List<DriveSet>()
  for at, sources in parities {
    invariant every earlier in mixes { is_below(earlier, data_drives) }

    if sources.is_empty() { fail :empty_parity(at) }
    var mix: DriveSet = 0
    for drive in sources {
      if not 0 <= drive < data_drives { fail :unknown_data_drive(drive) }
      if drive_set.has(mix, drive) { fail :repeated_data_drive(drive) }
      mix |= only(drive)
    }

    mixes.push(mix)
  }

  Layout.of_mixes(data_drives, mixes)
}

// Returns a layout with as many drives, in which each spare one is a copy of the data drive that
// the deal gives for it.
internal fn Layout.plain_copies(self, deal: [Int]) -> Layout {
  proved require deal.size == @spare_drives()
  proved require every drive in deal { 0 <= drive < @data_drives }
  claim result.drives() == @drives() and result.data_drives == @data_drives
  claim every mix in result.mixes {
    any drive in 0..@data_drives { mix == u64(1) << drive }
  }

  claim every spare, drive in deal { result.mixes[@data_drives + spare] == u64(1) << drive }

  Layout.of_mixes(@data_drives, deal.map(drive => only(drive)))
}

fn Layout.of_mixes(data_drives: Size, parities: [DriveSet]) -> Layout {
  proved require every mix in parities { is_below(mix, data_drives) }

  var mixes = List.filled_by(data_drives, drive => only(drive))
  mixes.extend(parities)
  Layout { data_drives, mixes }
}

// Returns the number of drives, both data and parity.
pub fn Layout.drives(self) -> Size { @mixes.size }

internal fn Layout.spare_drives(self) -> Size { @mixes.size - @data_drives }

// Whether a drive's XOR includes a data drive.
internal spec fn Layout.includes(self, drive: Int, data_drive: Int) -> Bool {
  0 <= drive < @mixes.size and has_bit(@mixes[drive], data_drive)
}

internal fn Layout.check_drive(self, drive: Int) -> Drive fails MirrorError {
  if not 0 <= drive < @drives() { fail :no_such_drive(drive) }
  drive
}

internal fn Layout.check_data_drive(self, drive: Int) -> Drive fails MirrorError {
  if not 0 <= drive < @data_drives { fail :not_a_data_drive(drive) }
  drive
}

// Returns the data drives whose XOR a drive stores.
pub fn Layout.sources(self, drive: Int) -> List<Int> fails MirrorError {
  drive_set.to_list(@mixes[@check_drive(drive)])
}

// Returns groups of drives that each recover a data drive's blocks, and have no drive in common. If
// the drives all work and are of one length, and nothing else is waiting, a round can serve one of
// its blocks from each.
pub fn Layout.separate_groups(self, data_drive: Int) -> List<List<Int>> fails MirrorError {
  target = @check_data_drive(data_drive)
  var groups = Groups.new(self)
  groups.separate(target).map(drive_set.to_list)
}
