// Which way an instructor's note or title reads.
import unicode

pub type Direction = left_to_right | right_to_left

// The first letter decides. Text with no letter reads from left to right.
pub fn Direction.of(text: Str) -> Direction {
  letter = text.chars.first_where(unicode.is_letter) else return :left_to_right

  // Unicode keeps these ranges for right-to-left scripts.
  match Int(letter) {
    0x590..=0x8ff | 0xfb1d..=0xfdff | 0xfe70..=0xfeff | 0x10800..=0x10fff | 0x1e800..=0x1efff =>
      :right_to_left
    else => :left_to_right
  }
}

expect Direction.of("12, 13?") == :left_to_right
