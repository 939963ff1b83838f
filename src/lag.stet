// The rows that each drive has missed, because they were published while it wasn't working.
import ./drive_set { Drive, DriveSet, max_drives, only }
import ./row_set { RowSet }

pub type Lag {
  missed: List<RowSet>,
  pub readonly behind: DriveSet = 0,  // The drives that have missed any.
}
  claim @missed.size <= max_drives
  claim every drive in 0..max_drives {
    has_bit(@behind, drive) == any row: Int { @has_missed(drive, row) }
  }
  claim every drive in 0..max_drives { has_bit(@behind, drive) == (@count(drive) > 0) }

pub fn Lag.new(drives: Size) -> Lag {
  proved require drives <= max_drives
  claim result.drives() == drives and result.behind == 0

  Lag { missed: List.filled(drives, RowSet.new()) }
}

pub fn Lag.rows_behind(self, drive: Drive) -> Size {
  proved require drive < @drives()
  claim result == @count(drive)

  @missed[drive].size()
}

pub fn Lag.lowest_missed(self, drive: Drive) -> Size {
  proved require has_bit(@behind, drive)
  claim result == @next_row(drive) and @is_lowest_missed(drive, result)
  claim never panics

  @missed[drive].lowest() else panic("a drive that's behind has missed a row")
}

// Notes that a drive missed the rows from first up to, but not including, end.
pub fn Lag.miss(edit self, drive: Drive, first: Size, end: Size) {
  proved require drive < @drives() and first < end
  claim @drives() == (old self).drives() and @behind == old @behind | (u64(1) << drive)
  claim every each: Int {
    every row: Int {
      @has_missed(each, row)
        == ((old self).has_missed(each, row) or (each == drive and first <= row < end))
    }
  }

  claim never panics

  @missed[drive].add_range(first, end)
  @behind |= only(drive)
}

// Notes that a drive got its lowest missed row.
pub fn Lag.catch_up(edit self, drive: Drive) {
  proved require has_bit(@behind, drive)
  claim @drives() == (old self).drives() and @total() == (old self).total() - 1
  claim @behind | (u64(1) << drive) == old @behind
  claim every each: Int {
    each == drive or @next_row(each) == (old self).next_row(each)
  }

  claim every each: Int {
    every row: Int {
      @has_missed(each, row)
        == ((old self).has_missed(each, row)
          and not (each == drive and row == (old self).next_row(drive)))
    }
  }

  claim never panics

  @missed[drive].remove_lowest()
  if @missed[drive].size() == 0 { @behind &= ~only(drive) }
}

// The row that a drive would catch up next, or -1 if it isn't behind.
pub spec fn Lag.next_row(self, drive: Int) -> Int {
  if 0 <= drive < @missed.size and @missed[drive].lowest() is some(row) { row } else { -1 }
}

pub spec fn Lag.is_lowest_missed(self, drive: Int, row: Int) -> Bool {
  @has_missed(drive, row) and every other: Int { other >= row or not @has_missed(drive, other) }
}

pub spec fn Lag.drives(self) -> Int { @missed.size }

pub spec fn Lag.has_missed(self, drive: Int, row: Int) -> Bool {
  0 <= drive < @missed.size and @missed[drive].has(row)
}

// How many rows a drive has missed.
pub spec fn Lag.count(self, drive: Int) -> Int {
  if 0 <= drive < @missed.size { @missed[drive].size() } else { 0 }
}

// How many rows all the drives have missed.
pub spec fn Lag.total(self) -> Int { @missed.sum(each => each.size()) }
