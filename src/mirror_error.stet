// Why a mirror refuses a call, or a layout refuses a question about one of its drives.
import ./block { Block }

pub type MirrorError =
  | bad_block_size(Int)
  | wrong_data_drive_count(Int)
  | no_such_block(Block)
  | no_such_drive(Int)
  | not_a_data_drive(Int)
  | drive_has_failed(Int)
  | bad_position(Int)

MirrorError is Shown {
  fn text(self) -> Text {
    match self {
      :bad_block_size(size) => "a block size has to be at least 1, and not {size}"
      :wrong_data_drive_count(count) => "the layout doesn't have {count} data drives"
      :no_such_block(block) => "there's no block of data at row {block.row} of drive {block.drive}"
      :no_such_drive(drive) => "there's no drive {drive}"
      :not_a_data_drive(drive) => "drive {drive} isn't a data drive"
      :drive_has_failed(drive) => "drive {drive} has failed"
      :bad_position(position) => "position {position} isn't between 0 and the drive's length"
    }
  }
}
