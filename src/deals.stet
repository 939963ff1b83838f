// Decides what the spare drives copy. A deal has an item for each spare drive, in order, which is
// the data drive that it copies.

// Deals the spare drives round and round the data drives, starting with those in most demand.
pub fn even_deal(demands: [Int], spares: Size) -> List<Int> {
  require not demands.is_empty()
  claim result.size == spares and every drive in result { 0 <= drive < demands.size }

  order = demands.sorted_indexes((a, b) => a > b)
  List.filled_by(spares, spare => order[spare % order.size])
}
