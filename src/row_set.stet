// A set of rows that gives out its lowest first. Finding that doesn't search the rows between them.

pub type RowSet { heap: Heap<Size>, is_member: List<Bool> }
  claim is_heap(@heap.items(), is_lower)
  claim every row: Size {
    @heap.items().count_of(row) == Int(@is_member.get(row) == true)
  }
  claim every is_member in @is_member { @heap.size > 0 or not is_member }

fn is_lower(a: Size, b: Size) -> Bool { a < b }

pub fn RowSet.new() -> RowSet {
  claim result.size() == 0 and every row: Int { not result.has(row) }

  RowSet { heap: Heap(), is_member: [] }
}

pub fn RowSet.size(self) -> Size { @heap.size }

pub fn RowSet.lowest(self) -> Size? {
  claim (result is none) == (@size() == 0)
  claim if result is some(lowest) { @has(lowest) }
  claim every row: Int {
    if @has(row) { result is some(lowest) and lowest <= row }
  }

  try @heap.peek()
}

// Adds the rows from first up to, but not including, end.
pub fn RowSet.add_range(edit self, first: Size, end: Size) {
  claim every row: Int { @has(row) == ((old self).has(row) or first <= row < end) }
  claim never panics

  @is_member.grow_to(end, false)
  for row in first..end {
    invariant every each: Int {
      (@is_member.get(each) == true) == ((old self).has(each) or first <= each < row)
    }

    if not replace(edit @is_member[row], true) { @heap.push(row, is_lower) }
  }
}

pub fn RowSet.remove_lowest(edit self) {
  proved require @size() > 0
  claim every row: Int {
    @has(row) == ((old self).has(row) and (old self).lowest() != row)
  }

  claim @size() == (old self).size() - 1
  claim never panics

  row = @heap.pop(is_lower) else panic("the set has a row")
  @is_member[row] = false
}

pub spec fn RowSet.has(self, row: Int) -> Bool { @is_member.get(row) == true }
