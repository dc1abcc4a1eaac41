// Answers all the journeys from one place, a row of a tile at a time.

part of file

// Returns the time to each place, or `unreachable`. That may also stand for a time over `limit`.
pub simd fn File.times_from(self, start: Size, limit: u32) -> List<u32> {
  require start < @place_count()
  claim result.size == @place_count()

  // The extra item takes the answers for what the last group lacks.
  var times = List.filled(@place_count() + 1, promise.unreachable)
  if @is_wide {
    @fill_in(edit times, start, limit, true)
  } else {
    @fill_in(edit times, start, limit, false)
  }

  times.truncate(@place_count())
  times[start] = 0
  times
}

inline fn File.fill_in(self, edit times: [u32], start: Size, limit: u32, is_wide: Bool) {
  require start < @place_count()

  from = @starts[start]
  most_units = Int(limit) / @unit
  groups = @groups_in_reach(from, most_units, is_wide)
  for i, group in groups {
    if groups.get(i + prefetch_distance) is some(later) { @prefetch_row(from, later, is_wide) }

    places = @order[Int(group) * side..][..side]
    entry = Entry.at(@bytes, from.entry_at + Int(group) * entry_size(is_wide))
    var answers = [promise.unreachable; side]
    if entry.kind() < tile.mirrored {
      far_legs_at = @from_hubs_at + Int(group) * @group_legs_size
      line = Line { own_legs_at: from.legs_at, far_legs_at, first_cell: from.cell, stride: 1 }
      answers = @answers(entry, @record_at(entry, from), line, is_wide)
    } else if entry.kind() != tile.impossible {
      answers = @answers_without_routes(start, places, most_units)
    }

    for member in 0..side { times[places[member]] = answers[member] }
  }
}

// Returns the groups that may have a place within that many units. Far legs and digits only add
// time, so this needs just the entries.
inline fn File.groups_in_reach(self, from: Start, most_units: Int, is_wide: Bool) -> List<u32> {
  var groups = List.filled(@order.size / side, u32(0)), count = 0
  for group in 0..groups.size {
    entry = Entry.at(@bytes, from.entry_at + group * entry_size(is_wide))
    groups[count] = u32(group)
    count += Int(
      (@soonest(entry, from.legs_at, is_wide) <= most_units) | (entry.kind() >= tile.mirrored)
    )
  }

  groups.truncate(count)
  groups
}

inline fn File.soonest(self, entry: Entry, own_legs_at: Offset, is_wide: Bool) -> Int {
  first =
    Int(legs.read(@bytes, own_legs_at + entry.first_hub() * side * leg_size(is_wide), is_wide))
  second =
    Int(legs.read(@bytes, own_legs_at + entry.second_hub() * side * leg_size(is_wide), is_wide))
  min(first, second + entry.lag(is_wide)) + entry.base()
}

// A record is far from the last one that was read, so it's asked for this many tiles ahead.
const prefetch_distance = 16

inline fn File.prefetch_row(self, from: Start, group: u32, is_wide: Bool) {
  entry = Entry.at(@bytes, from.entry_at + Int(group) * entry_size(is_wide))
  size = Int(@meanings[Int(entry.kind())].record_size)
  @bytes.prefetch(@record_at(entry, from) + ((size * from.cell) >> 8))
}

// A place's 16 journeys in a tile. That's a row, or a column with a stride of 16.
data Line { own_legs_at: Offset, far_legs_at: Offset, first_cell: u8, stride: u8 }

inline fn Line.cell(self, member: digits.Member) -> u8 { @first_cell | (u8(member) * @stride) }

// The entry has to be of a kind that has routes.
inline fn File.answers(
  self,
  entry: Entry,
  record_at: Int,
  line: Line,
  is_wide: Bool,
) -> [u32; side] {
  first = @route(line, entry.first_hub() * side * leg_size(is_wide), 0, is_wide)
  second = @route(line, entry.second_hub() * side * leg_size(is_wide), entry.lag(is_wide), is_wide)
  (kind, base, unit) = (entry.kind(), i32(entry.base()), i32(@unit))
  var estimates = [i32(0); side], answers = [u32(0); side]
  for k in 0..side { estimates[k] = (min(first[k], second[k]) + base) * unit }

  if kind < tile.first_corrected {
    for k in 0..side { answers[k] = u32(max(estimates[k], 0)) }
    if tile.has_gaps(kind) {
      for k in 0..side {
        if entry.lists_gap(line.cell(k)) { answers[k] = promise.unreachable }
      }
    }

    return answers
  }

  (shape, meaning) = (digits.Shape(Int(kind >> 3)), @meanings[Int(kind)])
  var found = [u32(0); side]
  if line.stride == 1 and digits.is_fractional(shape) {
    found = digits.read_row(@bytes, record_at, shape, Int(line.first_cell) / side)
  } else {
    for k in 0..side {
      found[k] = u32(digits.read(@bytes, record_at, meaning.reading, Int(line.cell(k))))
    }
  }

  for k in 0..side {
    seconds = u32(max(estimates[k] + i32(found[k] * u32(meaning.step)), 0))
    answers[k] = if found[k] == meaning.gap { promise.unreachable } else { seconds }
  }

  answers
}

// Returns the units that each journey takes by one route, apart from the base.
inline fn File.route(self, line: Line, run: Int, lag: u16, is_wide: Bool) -> [i32; side] {
  own = i32(legs.read(@bytes, line.own_legs_at + run, is_wide)) + i32(lag)
  far_legs = @bytes[line.far_legs_at + run..][..side * leg_size(is_wide)]
  var units = [i32(0); side]
  for k in 0..side {
    units[k] = own + i32(legs.read(far_legs, k * leg_size(is_wide), is_wide))
  }

  units
}

// This is for a tile that's mirrored or exact. `places` are its columns.
simd fn File.answers_without_routes(
  self,
  start: Size,
  places: [u32],
  most_units: Int,
) -> [u32; side] {
  require start < @place_count(), places.size == side

  hint.no_inline()
  var answers = [promise.unreachable; side]
  is_mirrored =
    Entry.at(@bytes, @starts[start].entry_at + @ends[places[0]].entry_at).kind() == tile.mirrored
  (far, own) = (@starts[places[0]], @ends[start])
  back = Entry.at(@bytes, far.entry_at + own.entry_at)
  if is_mirrored and back.kind() < tile.mirrored {
    if @soonest(back, own.legs_at, @is_wide) > most_units { return answers }
    line = Line {
      own_legs_at: own.legs_at,
      far_legs_at: far.legs_at,
      first_cell: own.cell,
      stride: side,
    }

    return @answers(back, @record_at(back, far), line, @is_wide)
  }

  for member, place in places {
    if place < @place_count() {
      answers[member] = @time(start, place) else promise.unreachable
    }
  }

  answers
}
