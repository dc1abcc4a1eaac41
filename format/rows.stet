// Answers all the journeys from one place, a row of a tile at a time.

part of file

// Returns the time to each place, or `unreachable`. That may also stand for a time over `limit`.
pub simd fn File.times_from(self, start: Size, limit: u32) -> List<u32> {
  require start < @place_count()
  claim result.size == @place_count()

  // The extra item takes the answers for what the last group lacks.
  var times = List.filled(@place_count() + 1, promise.unreachable)
  if @is_wide {
    @fill_in(edit times, start, limit, true)
  } else {
    @fill_in(edit times, start, limit, false)
  }

  times.truncate(@place_count())
  times[start] = 0
  times
}

inline fn File.fill_in(self, edit times: [u32], start: Size, limit: u32, is_wide: Bool) {
  require start < @place_count(), times.size == @place_count() + 1

  from = @starts[start]
  most_units = Int(limit) / @unit
  for group in @groups_in_reach(from, most_units, is_wide) {
    first = Int(group) * side
    if first + side > @order.size { panic("each group has its places") }

    entry = Entry.at(@bytes, from.entry_at + Int(group) * entry_size(is_wide))
    var answers = [promise.unreachable; side]
    if entry.kind() < tile.mirrored {
      far_legs_at = @from_hubs_at + Int(group) * @group_legs_size
      line = Line { own_legs_at: from.legs_at, far_legs_at, first_cell: from.cell, stride: 1 }
      answers = @answers(entry, @record_at(entry, from), line, is_wide)
    } else if entry.kind() != tile.impossible {
      answers = @answers_without_routes(start, @order[first..][..side], most_units)
    }

    for member in 0..side { times[@order[first + member]] = answers[member] }
  }
}

// Returns the groups that may have a place within that many units. Legs and digits only add time,
// so the bases rule out most tiles, 16 at a time, and the start's own legs some more.
inline fn File.groups_in_reach(self, from: Start, most_units: Int, is_wide: Bool) -> List<u32> {
  (size, total) = (entry_size(is_wide), @order.size / side)
  highest_base = i16(min(most_units, Int(i16.max_value())))
  var groups = List.filled(total, u32(0)), count = 0
  for first in 0..total by 16 {
    entries = @bytes[from.entry_at + first * size..][..16 * size + 1]
    var hopeful =
      u64(masks.bitmask_x16(k => tile.may_start_by(entries.load_le64(k * size), highest_base)))
    hopeful &= (u64(1) << min(total - first, 16)) - 1
    while hopeful != 0 {
      k = masks.first_set_bit(hopeful)
      hopeful = masks.clear_first_set_bit(hopeful)
      entry = Entry.at(entries, k * size)
      groups[count] = u32(first + k)
      count += Int(
        (@soonest(entry, from.legs_at, is_wide) <= most_units) | (entry.kind() >= tile.mirrored)
      )

      // Each record's row is in a line of its own, so they're all asked for before any is needed.
      record_size = Int(@meanings[Int(entry.kind())].record_size)
      @bytes.prefetch(
        Int(record_size > 0) * (@record_at(entry, from) + ((record_size * from.cell) >> 8))
      )
    }
  }

  groups.truncate(count)
  groups
}

inline fn File.soonest(self, entry: Entry, own_legs_at: Offset, is_wide: Bool) -> Int {
  (own, run_size) = (@bytes[own_legs_at..][..legs_span], side * leg_size(is_wide))
  first = Int(legs.read(own, entry.first_hub() * run_size, is_wide))
  second = Int(legs.read(own, entry.second_hub() * run_size, is_wide))
  min(first, second + entry.lag(is_wide)) + entry.base()
}

// A place's 16 journeys in a tile. That's a row, or a column with a stride of 16.
data Line { own_legs_at: Offset, far_legs_at: Offset, first_cell: u8, stride: u8 }

// This range lets the arithmetic run in vectors with no guards.
type Estimate = i32 where -(1 << 27) <= it < 3 << 28

// The entry has to be of a kind that has routes.
inline fn File.answers(
  self,
  entry: Entry,
  record_at: Int,
  line: Line,
  is_wide: Bool,
) -> [u32; side] {
  estimates = @estimates(entry, line, is_wide)
  kind = entry.kind()
  var answers = [u32(0); side]
  if kind < tile.first_corrected {
    for k in 0..side { answers[k] = u32(max(estimates[k], 0)) }
    if tile.has_gaps(kind) {
      for k in 0..side {
        if entry.lists_gap(digits.cell_in_line(line.first_cell, line.stride, k)) {
          answers[k] = promise.unreachable
        }
      }
    }

    return answers
  }

  (shape, meaning) = (digits.Shape(Int(kind >> 3)), @meanings[Int(kind)])
  if line.stride == 1 and digits.is_fractional(shape) {
    found = digits.read_row(@bytes, record_at, shape, Int(line.first_cell) / side)
    for k in 0..side {
      seconds = u32(max(estimates[k] + i32(found[k]) * i32(meaning.step), 0))
      answers[k] = if found[k] == meaning.gap { promise.unreachable } else { seconds }
    }
  } else {
    found = digits.read_line(@bytes, record_at, meaning.reading, line.first_cell, line.stride)
    for k in 0..side {
      seconds = u32(max(estimates[k] + Int(found[k]) * meaning.step, 0))
      answers[k] = if found[k] == meaning.gap { promise.unreachable } else { seconds }
    }
  }

  answers
}

inline fn File.estimates(self, entry: Entry, line: Line, is_wide: Bool) -> [Estimate; side] {
  run_size = side * leg_size(is_wide)
  (own, far) = (@bytes[line.own_legs_at..][..legs_span], @bytes[line.far_legs_at..][..legs_span])
  (first_run, second_run) = (entry.first_hub() * run_size, entry.second_hub() * run_size)
  first = i32(entry.base()) + i32(legs.read(own, first_run, is_wide))
  second = i32(entry.base()) + i32(legs.read(own, second_run, is_wide)) + i32(entry.lag(is_wide))
  var estimates: [Estimate; side] = [0; side]
  for k in 0..side {
    by_first = first + i32(legs.read(far, first_run + k * leg_size(is_wide), is_wide))
    by_second = second + i32(legs.read(far, second_run + k * leg_size(is_wide), is_wide))
    estimates[k] = min(by_first, by_second) * i32(@unit)
  }

  estimates
}

// This is for a tile that's mirrored or exact. `places` are its columns.
simd fn File.answers_without_routes(
  self,
  start: Size,
  places: [u32],
  most_units: Int,
) -> [u32; side] {
  require start < @place_count(), places.size == side

  var answers = [promise.unreachable; side]
  is_mirrored =
    Entry.at(@bytes, @starts[start].entry_at + @ends[places[0]].entry_at).kind() == tile.mirrored
  (far, own) = (@starts[places[0]], @ends[start])
  back = Entry.at(@bytes, far.entry_at + own.entry_at)
  if is_mirrored and back.kind() < tile.mirrored {
    if @soonest(back, own.legs_at, @is_wide) > most_units { return answers }
    line = Line {
      own_legs_at: own.legs_at,
      far_legs_at: far.legs_at,
      first_cell: own.cell,
      stride: side,
    }

    return @answers(back, @record_at(back, far), line, @is_wide)
  }

  for member, place in places {
    if place < @place_count() {
      answers[member] = @time(start, place) else promise.unreachable
    }
  }

  answers
}
