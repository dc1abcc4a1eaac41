import ./helpers { file_of }

test "the check at the end of shrinking rejects a file that's wrong for the table" {
  times: List<u32> = [0, 100, unreachable, 0]
  bytes = shrink(times, 2, 0)
  expect reads_back(bytes, times, 2, 0)
  for there in [u32(101), 99, unreachable] {
    expect not reads_back(bytes, [0, there, unreachable, 0], 2, 0)
  }

  expect not reads_back(bytes, [0, 100, 100, 0], 2, 0)
  expect not reads_back(bytes, times, 2, 1)
  expect not reads_back(bytes, [0], 1, 0)
  expect not reads_back(bytes[1..], times, 2, 0)
}

test "the check at the end rejects a file that's wrong for the rows" {
  bytes = file_of([("A", "B", 100)], 0, false)
  times: List<u32> = [0, 100, unreachable, 0]
  expect reads_back_with_codes(bytes, Square { codes: ["A", "B"], times }, 0)
  expect not reads_back_with_codes(bytes, Square { codes: ["A", "C"], times }, 0)
  expect not reads_back_with_codes(
    bytes,
    Square { codes: ["A", "B"], times: [0, 101, unreachable, 0] },
    0,
  )
  expect not reads_back_with_codes(bytes, Square { codes: ["A", "B"], times }, 1)
  expect not reads_back_with_codes(shrink(times, 2, 0), Square { codes: ["A", "B"], times }, 0)
}
