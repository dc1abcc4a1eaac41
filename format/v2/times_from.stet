// Answers all the journeys from one place, a row of a tile at a time.

part of file

// Returns the time to each place, or `unreachable`. That may also stand for a time over `limit`.
pub simd fn File.times_from(self, start: Size, limit: u32) -> List<u32> {
  require start < @place_count()
  claim result.size == @place_count()
  claim every end, seconds in result { promise.stands_for(seconds, @answer(start, end), limit) }
  claim never panics
  claim terminates

  // The extra item takes the answers for what the last group lacks.
  var times = List.filled(@place_count() + 1, promise.unreachable)
  if @is_wide {
    @fill_in(edit times, start, limit, true)
  } else {
    @fill_in(edit times, start, limit, false)
  }

  times.truncate(@place_count())
  times[start] = 0
  times
}

// Whether a row may have that for a place. The start and the extra item are dealt with afterward.
spec fn File.may_list(self, start: Size, limit: u32, place: Size, seconds: u32) -> Bool {
  opaque

  require start < @place_count()

  place >= @place_count()
    or place == start
    or promise.stands_for(seconds, @answer(start, place), limit)
}

inline fn File.fill_in(self, edit times: [u32], start: Size, limit: u32, is_wide: Bool) {
  require start < @place_count(), times.size == @place_count() + 1
  proved require is_wide == @is_wide, every seconds in times { seconds == promise.unreachable }
  claim every place in 0..@place_count() { @may_list(start, limit, place, times[place]) }
  claim never panics

  from = @starts[start]
  most_units = Int(limit) / @unit
  groups = @groups_in_reach(from, most_units, is_wide)

  // A tile that was ruled out has no answer within the limit.
  prove every position, place in @order {
    groups.has(u32(position / side)) or @may_list(start, limit, place, times[place])
  }

  for done, group in groups {
    invariant every position, place in @order {
      groups[done..].has(u32(position / side)) or @may_list(start, limit, place, times[place])
    }

    first = Int(group) * side
    places = @order[first..first + side]
    answers = @answers_for(start, from, Int(group), most_units, is_wide, proof_only(limit))
    spec before = copy times
    for member in 0..side {
      invariant every place in 0..times.size {
        times[place] == before[place] or @may_list(start, limit, place, times[place])
      }

      invariant every position in first..first + member {
        @may_list(start, limit, @order[position], times[@order[position]])
      }

      times[places[member]] = answers[member]
    }
  }
}

inline fn File.answers_for(
  self,
  start: Size,
  from: Start,
  group: Int,
  most_units: Int,
  is_wide: Bool,
  limit: ProofOnly<u32>,
) -> [u32; side] {
  proved require start < @place_count(), from == @starts[start], 0 <= group < @order.size / side
  proved require is_wide == @is_wide, most_units == limit / @unit
  claim every member in 0..side {
    @may_list(start, limit, @order[group * side + member], result[member])
  }

  claim never panics

  proof member_follows_leader(self, group, 0)
  entry = Entry.at(@bytes, from.entry_at + group * entry_size(is_wide))
  var answers = [promise.unreachable; side]
  if entry.kind() < tile.mirrored {
    far_legs_at = @from_hubs_at + group * @group_legs_size
    line = Line { own_legs_at: from.legs_at, far_legs_at, first_cell: from.cell, stride: 1 }
    answers = @answers(entry, @record_at(entry, from), line, is_wide)
  } else if entry.kind() != tile.impossible {
    return @answers_without_routes(start, group, most_units, limit)
  }

  prove every member in 0..side {
    @may_list(start, limit, @order[group * side + member], answers[member])
  } by {
    answer_by_leader(self, start, group, member)
  }

  answers
}

// Returns the groups that may have a place within that many units. Legs and digits only add time,
// so the bases rule out most tiles, 16 at a time, and the start's own legs some more.
inline fn File.groups_in_reach(self, from: Start, most_units: Int, is_wide: Bool) -> List<u32> {
  proved require is_wide == @is_wide, most_units >= 0, @has_strip(from)
  claim every group in result { group < @order.size / side }
  claim every group in 0..@order.size / side {
    result.has(u32(group)) or @is_far(from, group, most_units)
  }

  claim never panics
  claim terminates

  (size, total) = (entry_size(is_wide), @order.size / side)
  highest_base = i16(min(most_units, Int(i16.max_value())))
  var groups = List.filled(total, u32(0)), count = 0
  for batch in 0..total.ceil_div(16) {
    invariant groups.size == total and 0 <= count <= min(batch * 16, total)
    invariant @are_in_reach(groups[..count], from, most_units, min(batch * 16, total))

    first = batch * 16
    entries = @bytes[from.entry_at + first * size..][..16 * size + entry_overhang]
    var hopeful = hopeful_entries(entries, is_wide, highest_base, min(total - first, 16))
    prove every k in 0..min(total - first, 16) {
      Entry.at(entries, k * size) == Entry.at(@bytes, from.entry_at + (first + k) * size)
    } by {
      cases is_wide
    }

    spec var next = 0
    while hopeful != 0 {
      invariant 0 <= next <= min(total - first, 16)
        and groups.size == total
        and 0 <= count <= first + next
      invariant @are_in_reach(groups[..count], from, most_units, first + next)
      invariant every k in 0..64 {
        not has_bit(hopeful, k) or next <= k < min(total - first, 16)
      }

      invariant every group in first + next..min(first + 16, total) {
        has_bit(hopeful, group - first) or @is_far(from, group, most_units)
      }

      decreases hopeful

      spec before = copy groups[..count]
      k = masks.first_set_bit(hopeful)
      hopeful = masks.clear_first_set_bit(hopeful)
      entry = Entry.at(entries, k * size)
      groups[count] = u32(first + k)
      count += Int(
        (@soonest(entry, from.legs_at, is_wide) <= most_units) | (entry.kind() >= tile.mirrored)
      )

      prove groups[..count]
        == if @is_far(from, first + k, most_units) { before } else { before + [u32(first + k)] }
      spec next = k + 1

      // Each record's row is in a line of its own, so they're all asked for before any is needed.
      record_size = Int(@meanings[Int(entry.kind())].record_size)
      @bytes.prefetch(
        Int(record_size > 0) * (@record_at(entry, from) + ((record_size * from.cell) >> 8))
      )
    }
  }

  groups.truncate(count)
  groups
}

// Whether these groups are before `end`, and all the others that are before it are too far.
spec fn File.are_in_reach(self, groups: [u32], from: Start, most_units: Int, end: Int) -> Bool {
  require @has_strip(from), end <= @order.size / side

  (every group in groups { group < end })
    and every group in 0..end { groups.has(u32(group)) or @is_far(from, group, most_units) }
}

spec fn File.is_far(self, from: Start, group: Int, most_units: Int) -> Bool {
  opaque

  require @has_strip(from), 0 <= group < @order.size / side

  entry = Entry.at(@bytes, from.entry_at + group * entry_size(@is_wide))
  entry.kind() < tile.mirrored and @least_units(entry, from.legs_at) > most_units
}

// Returns a bit for each of the first `count` entries that has no routes, or a low enough base.
inline fn hopeful_entries(entries: [u8], is_wide: Bool, highest_base: i16, count: Int) -> u64 {
  proved require entries.size == 16 * entry_size(is_wide) + entry_overhang, 0 <= count <= 16
  claim every k in 0..64 {
    has_bit(result, k)
      == (k < count
        and (Entry.at(entries, k * entry_size(is_wide)).kind() >= tile.mirrored
          or Entry.at(entries, k * entry_size(is_wide)).base() <= highest_base))
  }

  claim never panics

  size = entry_size(is_wide)
  all = u64(masks.bitmask_x16(k => tile.may_start_by(entries, k * size, highest_base)))

  all & ((u64(1) << count) - 1)
}

inline fn File.soonest(self, entry: Entry, own_legs_at: Offset, is_wide: Bool) -> Int {
  proved require is_wide == @is_wide, @has_legs(own_legs_at)
  claim result == @least_units(entry, own_legs_at)
  claim never panics

  (own, run_size) = (@bytes[own_legs_at..][..legs_span], side * leg_size(is_wide))
  first = Int(legs.read(own, entry.first_hub() * run_size, is_wide))
  second = Int(legs.read(own, entry.second_hub() * run_size, is_wide))
  min(first, second + entry.lag(is_wide)) + entry.base()
}

// A place's 16 journeys in a tile. That's a row, or a column with a stride of 16.
data Line { own_legs_at: Offset, far_legs_at: Offset, first_cell: u8, stride: u8 }

// This range lets the arithmetic run in vectors with no guards.
type Estimate = i32 where -(1 << 27) <= it < 3 << 28

inline fn File.answers(
  self,
  entry: Entry,
  record_at: Int,
  line: Line,
  is_wide: Bool,
) -> [u32; side] {
  proved require is_wide == @is_wide, @has_routes(entry, record_at), @has_line(line)
  claim every k in 0..side { result[k] == @line_answer(entry, record_at, line, k) }
  claim never panics

  estimates = @estimates(entry, line, is_wide)
  kind = entry.kind()
  var answers = [u32(0); side]
  if kind < tile.first_corrected {
    for k in 0..side {
      invariant every j in 0..k { answers[j] == max(estimates[j], 0) }

      answers[k] = u32(max(estimates[k], 0))
    }

    if tile.has_gaps(kind) {
      for k in 0..side {
        invariant every j in 0..k { answers[j] == @line_answer(entry, record_at, line, j) }
        invariant every j in k..side { answers[j] == max(estimates[j], 0) }

        if entry.lists_gap(digits.cell_in_line(line.first_cell, line.stride, k)) {
          answers[k] = promise.unreachable
        }
      }
    }

    return answers
  }

  (shape, meaning) = (digits.Shape(Int(kind >> 3)), @meanings[Int(kind)])
  if line.stride == 1 and digits.is_fractional(shape) {
    found = digits.read_row(@bytes, record_at, shape, Int(line.first_cell) / side)
    for k in 0..side {
      seconds = u32(max(estimates[k] + i32(found[k]) * i32(meaning.step), 0))
      answers[k] = if found[k] == meaning.gap { promise.unreachable } else { seconds }
    }
  } else {
    found = digits.read_line(@bytes, record_at, meaning.reading, line.first_cell, line.stride)
    for k in 0..side {
      seconds = u32(max(estimates[k] + Int(found[k]) * meaning.step, 0))
      answers[k] = if found[k] == meaning.gap { promise.unreachable } else { seconds }
    }
  }

  answers
}

spec fn File.has_line(self, line: Line) -> Bool {
  @has_legs(line.own_legs_at)
    and @has_legs(line.far_legs_at)
    and digits.is_line(line.first_cell, line.stride)
}

spec fn File.line_units(self, entry: Entry, line: Line, member: Member) -> Units {
  @route_units(entry, line.own_legs_at, line.far_legs_at + member * leg_size(@is_wide))
}

spec fn File.line_answer(self, entry: Entry, record_at: Int, line: Line, member: Member) -> u32 {
  require @has_line(line), entry.kind() < tile.mirrored

  cell = digits.cell_of(line.first_cell, line.stride, member)
  @routed_answer(entry, record_at, @line_units(entry, line, member), cell)
}

inline fn File.estimates(self, entry: Entry, line: Line, is_wide: Bool) -> [Estimate; side] {
  proved require is_wide == @is_wide, @has_line(line)
  claim every k in 0..side { result[k] == @line_units(entry, line, k) * @unit }
  claim never panics

  run_size = side * leg_size(is_wide)
  (own, far) = (@bytes[line.own_legs_at..][..legs_span], @bytes[line.far_legs_at..][..legs_span])
  (first_run, second_run) = (entry.first_hub() * run_size, entry.second_hub() * run_size)
  first = i32(entry.base()) + i32(legs.read(own, first_run, is_wide))
  second = i32(entry.base()) + i32(legs.read(own, second_run, is_wide)) + i32(entry.lag(is_wide))
  var estimates: [Estimate; side] = [0; side]
  for k in 0..side {
    by_first = first + i32(legs.read(far, first_run + k * leg_size(is_wide), is_wide))
    by_second = second + i32(legs.read(far, second_run + k * leg_size(is_wide), is_wide))
    prove min(by_first, by_second) == @line_units(entry, line, k)
    estimates[k] = min(by_first, by_second) * i32(@unit)
  }

  estimates
}

// This is for a tile that's mirrored or exact.
simd fn File.answers_without_routes(
  self,
  start: Size,
  group: Int,
  most_units: Int,
  limit: ProofOnly<u32>,
) -> [u32; side] {
  require start < @place_count(), 0 <= group < @order.size / side
  proved require most_units == limit / @unit
  claim every member in 0..side {
    @may_list(start, limit, @order[group * side + member], result[member])
  }

  claim never panics

  places = @order[group * side..][..side]
  leader = @order[group * side]
  proof member_follows_leader(self, group, 0)
  var answers = [promise.unreachable; side]
  (far, own, back) = (@starts[leader], @ends[start], @entry_for(leader, start))
  if @entry_for(start, leader).kind() == tile.mirrored and back.kind() < tile.mirrored {
    proof journey_is_sound(self, leader, start)
    line = Line {
      own_legs_at: own.legs_at,
      far_legs_at: far.legs_at,
      first_cell: own.cell,
      stride: side,
    }

    if @soonest(back, own.legs_at, @is_wide) <= most_units {
      answers = @answers(back, @record_at(back, far), line, @is_wide)
    }

    prove every member in 0..side {
      @may_list(start, limit, @order[group * side + member], answers[member])
    } by {
      answer_by_leader(self, start, group, member)
      far_route_is_over_limit(self, back, @record_at(back, far), line, member, limit)
    }

    return answers
  }

  for member, place in places {
    if place < @place_count() {
      answers[member] = @time(start, place) else promise.unreachable
    }
  }

  answers
}
