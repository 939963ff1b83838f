// A block's address, and which addresses a mirror has.
//
// Throughout the package, *row_counts* has an item for each data drive, which says how many blocks
// it has.

// The data drive that holds a block, and its position there, both from 0.
pub data Block { drive: Int, row: Int }

internal spec fn Block.is_in(self, row_counts: [Size]) -> Bool {
  0 <= @drive < row_counts.size and 0 <= @row < row_counts[@drive]
}

pub spec fn has_row(row_counts: [Size], row: Int) -> Bool {
  any count in row_counts { 0 <= row < count }
}
