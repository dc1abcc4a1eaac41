// The check at the end of shrinking, which opens a new file and compares every pair with the table.

part of hubtimes

fn reads_back(bytes: [u8], times: [u32], place_count: Size, tolerance: u32) -> Bool {
  require times.size == place_count * place_count
  claim if result {
    Table.open(copy bytes) returns table
      and table.place_count() == place_count
      and table.tolerance() == tolerance
      and every start in 0..place_count { table.is_fair_row(times, start) }
  }

  table = Table.open(copy bytes) catch _ { return false }
  table.place_count() == place_count and table.tolerance() == tolerance and table.is_true_to(times)
}

fn reads_back_with_codes(bytes: [u8], square: Square, tolerance: u32) -> Bool {
  require square.times.size == square.codes.size * square.codes.size
  claim if result {
    Table.open(copy bytes) returns table
      and table.has_codes()
      and table.place_count() == square.codes.size
      and (every code: Text { table.knows(code) == square.codes.has(code) })
      and (every code: Text {
        if table.place_of(code) returns place { square.codes[place] == code }
      })
      and table.tolerance() == tolerance
      and every start in 0..square.codes.size { table.is_fair_row(square.times, start) }
  }

  table = Table.open(copy bytes) catch _ { return false }
  table.codes?.keys() == square.codes
    and table.tolerance() == tolerance
    and table.is_true_to(square.times)
}

// This reads whole rows, as `reachable_within` does, since that's ten times as fast as `time`.
fn Table.is_true_to(self, times: [u32]) -> Bool {
  require times.size == @place_count() * @place_count()
  claim if result {
    every start in 0..@place_count() { @is_fair_row(times, start) }
  }

  // In this order, a row finds the tiles of the one before it still in the cache.
  order = match @file {
    :version_1(opened) => opened.places_in_order()
    :version_2(opened) => opened.places_in_order()
  }

  verdicts = parallel.map(order, start => @is_row_true_to(times, start))
  var is_true = List.filled(@place_count(), false)
  for position, start in order {
    invariant every place in 0..is_true.size { not is_true[place] or @is_fair_row(times, place) }

    is_true[start] = verdicts[position]
  }

  is_true.all(verdict => verdict)
}

fn Table.is_row_true_to(self, times: [u32], start: Size) -> Bool {
  require times.size == @place_count() * @place_count(), start < @place_count()
  claim result == @is_fair_row(times, start)

  originals = times[start * @place_count()..][..@place_count()]
  are_kept(originals, @times_from(start, unreachable), @tolerance())
}

spec fn Table.is_fair_row(self, times: [u32], start: Size) -> Bool {
  require times.size == @place_count() * @place_count(), start < @place_count()

  every end in 0..@place_count() {
    is_fair_answer(
      promise.as_optional(@answer(start, end)),
      times[start * @place_count() + end],
      @tolerance(),
    )
  }
}

simd fn are_kept(originals: [u32], answers: [u32], tolerance: u32) -> Bool {
  require originals.size == answers.size
  claim result == every end in 0..originals.size {
    is_fair_answer(promise.as_optional(answers[end]), originals[end], tolerance)
  }

  var is_broken = false
  for end, original in originals {
    (low, high) = (min(original, answers[end]), max(original, answers[end]))
    is_broken |= high - low > if high == unreachable { 0 } else { tolerance }
  }

  not is_broken
}
