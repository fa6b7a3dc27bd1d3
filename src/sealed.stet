// Puts a line with a checksum before a file's contents, so that damage to them is noticed.
import ./chunks { checksum }

pub fn seal(contents: [u8]) -> List<u8> { concat([checksum(contents).hex(16), "\n", contents]) }

// Returns the contents, or none if they're damaged.
pub fn unseal(file: [u8]) -> [u8]? {
  (line, rest) = file.cut('\n')
  contents = try rest
  if line == checksum(contents).hex(16).bytes { contents } else { none }
}

pub proof fn sealed_contents_read_back(contents: [u8]) { claim unseal(seal(contents)) == contents }

test "sealed contents read back" (contents: List<u8>) { expect unseal(seal(contents)) == contents }

test "a changed byte or a lost end is noticed" {
  var file = seal("two\nlines")
  at = each(0..26)
  expect unseal(file[..at]) is none
  file[at] ^= each(u8(1), u8(32))
  expect unseal(file) is none
}
