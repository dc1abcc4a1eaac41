// Laws that join one module's terms to another's.

import ./format/promise
import ./hubtimes { BadRow, Rows, Table, is_fair_answer }

// The fitting of tiles is proved against `is_kept`, so that has to say what a traveler needs.
pub proof fn is_kept_is_fair(answer: u32?, original: u32, tolerance: u32) {
  claim promise.is_kept(original, answer, tolerance) == is_fair_answer(answer, original, tolerance)
}

pub data Row { start: Text, end: Text, seconds: u32 }

// Whatever rows come before or after it, a row's own two codes never get another journey's time.
pub fn file_keeps_each_row(rows: [Row], tolerance: u32, is_small: Bool) -> List<u8> fails BadRow {
  claim if succeeds {
    Table.open(result) returns table and every row in rows {
      table.time_by_code(row.start, row.end) returns answer
        and is_fair_answer(answer, row.seconds, tolerance)
    }
  }

  // That's so with codes forgiven too, even if the city has two that are alike.
  claim if succeeds {
    Table.open_forgiving(result) returns table and every row in rows {
      table.time_by_code(row.start, row.end) returns answer
        and is_fair_answer(answer, row.seconds, tolerance)
    }
  }

  var all = Rows.new(tolerance)
  for i, row in rows {
    invariant every done in rows[..i] { all.given_time(done.start, done.end) == done.seconds }

    all.add(row.start, row.end, row.seconds)
  }

  if is_small { all.shrink_small() } else { all.shrink() }
}

// However a code is typed, it gets what the city's spelling gets in an app that forgives nothing.
pub proof fn forgiven_codes_get_the_same_answers(
  bytes: List<u8>,
  start: Str,
  end: Str,
  limit: u32,
) {
  claim if Table.open_forgiving(bytes) returns forgiving
      and forgiving.place_of(start) returns from {
    Table.open(bytes) returns exact
      and exact.code_of(from) is some(own_start)
      and forgiving.reachable_by_code(start, limit) == exact.reachable_by_code(own_start, limit)
      and if forgiving.place_of(end) returns to {
        exact.code_of(to) is some(own_end)
          and forgiving.time_by_code(start, end) == exact.time_by_code(own_start, own_end)
      }
  }
}
