// What the tests of forged files share, in every version.

import ./envelope { checksum_size, with_checksum }

// Gives changed bytes a good checksum, in place of their last eight.
pub fn resealed(bytes: [u8]) -> List<u8> { with_checksum(copy bytes[..bytes.size - checksum_size]) }
