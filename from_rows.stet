// Shrinks a city's own rows to a file that has its codes.

part of hubtimes

// The first row at fault. Rows are counted from 1, repeats included.
pub data BadRow { number: Int, fault: RowFault }

// These are tried in order. `far_from_itself` has the place's code, and `differs` has the start's
// and the end's.
pub type RowFault = bad_code | far_from_itself(Text) | differs(Text, Text)

BadRow is Shown {
  fn text(self) -> Text {
    "row {@number} " + match @fault {
      :bad_code => "has a code that's empty or over 255 bytes"
      :far_from_itself(code) => "has a bad time from \"{code}\" to itself: {own_time_rule}"
      :differs(start, end) =>
        "differs from an earlier one on the time from \"{start}\" to \"{end}\""
    }
  }
}

// The rows that a city has handed over so far. They take 4 bytes for each pair of places, whether
// or not it has a row.
pub type Rows { pub readonly tolerance: u32, journeys: Journeys, count: Int, refusal: BadRow? }

// Whether the code is at either end of a row.
pub spec fn Rows.knows(self, code: Str) -> Bool { @journeys.knows(code) }

// What the rows say of a journey, if there's one for it.
pub spec fn Rows.given_time(self, start: Str, end: Str) -> u32? { @journeys.given_time(start, end) }

// Whether the table has just the rows' codes, and gives every two of them the time of their row.
pub spec fn Rows.are_kept_by(self, table: Table) -> Bool {
  table.has_codes()
    and table.tolerance() == @tolerance
    and (every code: Text { table.knows(code) == @knows(code) })
    and every start: Text {
      every end: Text {
        if table.time_by_code(start, end) returns answer {
          original = @given_time(start, end) else if start == end { 0 } else { unreachable }
          is_fair_answer(answer, original, @tolerance)
        }
      }
    }
}

// Whether no row was refused, and the bytes open as a table that keeps them all.
pub spec fn Rows.may_shrink_to(self, bytes: List<u8>) -> Bool {
  @refusal is none and Table.open(bytes) returns table and @are_kept_by(table)
}

spec fn Rows.fault_in(self, start: Str, end: Str, seconds: u32) -> RowFault? {
  if start.is_empty() or end.is_empty() or max(start.size, end.size) > 255 { return :bad_code }
  if start == end and is_far(seconds, @tolerance) { return :far_from_itself(start) }
  if @given_time(start, end) is some(earlier) and earlier != seconds { return :differs(start, end) }
  none
}

pub fn Rows.new(tolerance: u32) -> Rows {
  claim result.tolerance == tolerance and result.count == 0 and result.refusal is none
  claim every code: Text { not result.knows(code) }

  Rows { tolerance, journeys: Journeys.new(), count: 0, refusal: none }
}

// A code has 1 to 255 bytes, and `seconds` may be `unreachable`. Once a row is refused, every later
// call fails in the same way, so that no file can be made without it.
pub fn Rows.add(edit self, start: Str, end: Str, seconds: u32) fails BadRow {
  claim @tolerance == old @tolerance
  claim @count == old @count + Int(old @refusal is none)
  claim @refusal
    == (old @refusal
      else (old self).fault_in(start, end, seconds).map(fault => BadRow { number: @count, fault }))
  claim succeeds == (@refusal is none)
  claim if fails BadRow(named) { named == @refusal }

  // The row is kept, and no other is changed.
  claim if succeeds {
    every from: Text {
      every to: Text {
        @given_time(from, to)
          == if from == start and to == end { seconds } else { (old self).given_time(from, to) }
      }
    }
  }

  claim if succeeds {
    every code: Text {
      @knows(code) == (code == start or code == end or (old self).knows(code))
    }
  }

  if @refusal is some(first) { fail first }

  @count += 1
  fault: RowFault = if not coded.is_code(start) or not coded.is_code(end) {
    :bad_code
  } else if start == end and not promise.is_kept(seconds, 0, @tolerance) {
    :far_from_itself(start)
  } else if not @journeys.add(start, end, seconds) {
    :differs(start, end)
  } else {
    return
  }

  refusal = BadRow { number: @count, fault }
  @refusal = refusal
  fail refusal
}

// Returns an ordinary file with codes. Places are numbered in the order of their codes' bytes, and
// a journey with no row can't be made, unless it's from a place to itself.
pub fn Rows.shrink(take self) -> List<u8> fails BadRow {
  claim if succeeds { (old self).may_shrink_to(result) }
  claim if fails BadRow(named) { named == old @refusal }

  @into_file(is_small: false)
}

// The same, with the times that `shrink_small` gives.
pub fn Rows.shrink_small(take self) -> List<u8> fails BadRow {
  claim if succeeds { (old self).may_shrink_to(result) }
  claim if fails BadRow(named) { named == old @refusal }

  @into_file(is_small: true)
}

fn Rows.into_file(take self, is_small: Bool) -> List<u8> fails BadRow {
  // This holds because the file is read back.
  claim if succeeds { (old self).may_shrink_to(result) }

  Rows { tolerance, journeys: all_journeys, refusal, .. } = take self
  if refusal is some(first) { fail first }

  square = all_journeys.into_square()
  bytes = coded.write(square.codes, shrunken_times(square, tolerance, is_small))
  if not reads_back_with_codes(bytes, square, tolerance) {
    panic("a bug in hubtimes made a file with codes that breaks its promise")
  }

  bytes
}

fn shrunken_times(square: Square, tolerance: u32, is_small: Bool) -> List<u8> {
  {
    if is_small {
      shrink_small(square.times, square.codes.size, tolerance)
    } else {
      shrink(square.times, square.codes.size, tolerance)
    }
  } catch _ {
    panic("rows that were accepted make a good table")
  }
}
