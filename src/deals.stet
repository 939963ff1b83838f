// Decides what the spare drives copy. A deal has an item for each spare drive, in order, which is
// the data drive that it copies.
//
// There's an item of rows and of demands for each data drive. Rows says how many blocks it has.

// Deals the spare drives round and round the candidates.
pub fn even_deal(rows: [Size], demands: [Int], spares: Size) -> List<Int> {
  require rows.size == demands.size > 0
  claim result.size == spares and every drive in result { 0 <= drive < demands.size }

  order = candidates_by_demand(rows, demands)
  List.filled_by(spares, spare => order[spare % order.size])
}

// Lists the data drives that may be copied, with the highest demand first, and ties in order.
fn candidates_by_demand(rows: [Size], demands: [Int]) -> List<Int> {
  are_all_empty = rows.all(count => count == 0)
  demands.sorted_indexes((a, b) => a > b).filter(drive => rows[drive] > 0 or are_all_empty)
}
