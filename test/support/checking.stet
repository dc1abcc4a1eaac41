// How a test that's a program of its own fails, since `expect` is only for unit tests.

import crc

pub data Wrong { what: Text }

pub Wrong is Shown {
  fn text(self) -> Text { "{@what} is wrong" }
}

pub fn check(is_right: Bool, what: Str) {
  if not is_right { fail Wrong { what } }
}

// Prints a file's size too, so that a run shows how near the limit it is.
pub fn check_size(name: Str, size: Int, most_bytes: Int) {
  Console.print("{name}: {size.with_commas()} bytes, of at most {most_bytes.with_commas()}")
  check(size <= most_bytes, "the size of {name}")
}

// This is for a file whose bytes only change on purpose.
pub fn check_bytes(name: Str, bytes: [u8], size: Int, crc_32: u32) {
  check(bytes.size == size and crc.crc32(0, bytes) == crc_32, name)
}
