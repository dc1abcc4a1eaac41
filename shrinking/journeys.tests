const no = unreachable

test "places are put in the order of their codes, and a missing journey can't be made" {
  var journeys = Journeys.new()
  expect journeys.add("b", "ab", 5) and journeys.add("a", "b", 7) and journeys.add("b", "b", 2)
  square = journeys.into_square()
  expect square.codes == ["a", "ab", "b"]
  expect square.times == [0, no, 7, no, 0, no, no, 5, 2]
}

test "a journey keeps its first time, whatever that is" {
  (first, second) = (each(0, 1, no - 1, no), each(0, 1, no - 1, no))
  var journeys = Journeys.new()
  expect journeys.add("a", "b", first)
  expect journeys.add("a", "b", second) == (second == first)
  expect journeys.add("b", "a", second)
  expect journeys.into_square().times == [0, first, second, 0]
}

test "every journey has a cell of its own" {
  var journeys = Journeys.new()
  times = List.filled_by(100 * 100, i => if i % 3 == 0 { no } else { u32(i) })
  for step in 0..times.size {
    i = step * 7919 % times.size
    (start, end) = ((i / 100).zero_pad(2), (i % 100).zero_pad(2))
    expect journeys.add(start, end, times[i]) and not journeys.add(start, end, 0)
  }

  expect journeys.into_square().times == times
}
