// Why there are no more candidates than drives that aren't empty.
part of deals

// Different drives that aren't empty can't outnumber all such drives.
proof fn no_more_than_are_filled(drives: [Int], row_counts: [Size]) {
  require every drive in drives { 0 <= drive < row_counts.size and row_counts[drive] > 0 }
  require every j in 0..drives.size {
    every i in 0..j { drives[i] != drives[j] }
  }

  claim drives.size <= row_counts.count(count => count > 0)
  decreases drives.size

  if drives.last() is some(last) {
    no_more_than_are_filled(drives[..drives.size - 1], row_counts.with_item_at(last, 0))
  }
}
