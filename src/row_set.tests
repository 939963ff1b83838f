type Small = Int where 0 <= it < 12
type Step = add(Small, Small) | remove_lowest

test "a row set agrees with a plain list" (steps: List<Step>) {
  var rows = RowSet.new(), model = List<Int>()
  for step in steps {
    match step {
      :add(first, end) => {
        rows.add_range(first, end)
        for row in first..end { model.push_unique(row) }
      }
      :remove_lowest => {
        if model.is_empty() { continue }
        rows.remove_lowest()
        model = model.sorted()[1..]
      }
    }

    expect rows.size() == model.size and rows.lowest().map(row => Int(row)) == model.min()
  }
}
