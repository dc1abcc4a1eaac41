// Why a row agrees with single lookups, and why a tile that's ruled out has no place in reach.

part of file

proof fn journey_is_sound(file: File, start: Size, end: Size) {
  require start < file.place_count(), end < file.place_count()

  spec entry = file.entry_for(start, end)
  spec record_at = file.record_at(entry, file.starts[start])
  claim if entry.kind() < tile.mirrored { file.has_routes(entry, record_at) }
  claim if entry.kind() == tile.exact { record_at + tile.exact_size <= file.bytes.size }

  (from, to) = (file.starts[start], file.ends[end])
  prove is_sound(
    file.bytes,
    from.entry_at + to.entry_at,
    from.records_at,
    file.block_size,
    file.meanings,
  )
  prove file.meanings[entry.kind()].suits(entry.kind(), file.tolerance)
}

// No sum on the way to an answer overflows an i32, and digits only add time.
proof fn routed_answer_is_bounded(
  file: File,
  entry: Entry,
  record_at: Int,
  units: Units,
  cell: Cell,
) {
  require file.has_routes(entry, record_at)

  spec digit = digits.digit_at(file.bytes, record_at, entry.kind() / 8, cell)
  claim -(1 << 27) <= units * file.unit < 5 << 27
  claim 0 <= digit * file.meanings[entry.kind()].step < tile.max_correction
  claim file.routed_answer(entry, record_at, units, cell) >= units * file.unit

  prove file.meanings[entry.kind()].suits(entry.kind(), file.tolerance)
}

proof fn member_follows_leader(file: File, group: Int, member: Member) {
  require 0 <= group < file.order.size / side

  spec leader = file.order[group * side]
  claim leader < file.place_count()
  claim file.ends[leader].entry_at == group * entry_size(file.is_wide)
  claim file.ends[leader].legs_at == file.from_hubs_at + group * file.group_legs_size
  claim follows(
    file.starts,
    file.ends,
    file.order[group * side + member],
    leader,
    member,
    file.is_wide,
  )

  prove is_group(
    file.order,
    group,
    file.starts,
    file.ends,
    file.from_hubs_at + group * file.group_legs_size,
    file.is_wide,
  )
}

// The answer for each of a group's places comes from the tile that its leader's does.
proof fn answer_by_leader(file: File, start: Size, group: Int, member: Member) {
  require start < file.place_count(), 0 <= group < file.order.size / side
  require file.order[group * side] < file.place_count()

  spec leader = file.order[group * side]
  spec place = file.order[group * side + member]
  spec there = file.entry_for(start, leader)
  spec back = file.entry_for(leader, start)
  spec is_other = place < file.place_count() and place != start
  claim if is_other and there.kind() < tile.mirrored {
    file.answer(start, place) == file.line_answer(
      there,
      file.record_at(there, file.starts[start]),
      row_line(file, start, leader),
      member,
    )
  }

  claim if is_other and there.kind() == tile.mirrored and back.kind() < tile.mirrored {
    file.answer(start, place) == file.line_answer(
      back,
      file.record_at(back, file.starts[leader]),
      column_line(file, start, leader),
      member,
    )
  }

  claim if is_other and there.kind() == tile.impossible {
    file.answer(start, place) == promise.unreachable
  }

  member_follows_leader(file, group, member)
  if is_other {
    prove file.entry_for(start, place) == there and file.entry_for(place, start) == back
    (own_at, far_at) = (file.ends[start].legs_at, file.starts[place].legs_at)
    prove file.route_units(back, far_at, own_at) == file.route_units(back, own_at, far_at)
  }
}

spec fn row_line(file: File, start: Size, leader: Size) -> Line {
  require start < file.place_count(), leader < file.place_count()

  own = file.starts[start]
  Line {
    own_legs_at: own.legs_at,
    far_legs_at: file.ends[leader].legs_at,
    first_cell: own.cell,
    stride: 1,
  }
}

spec fn column_line(file: File, start: Size, leader: Size) -> Line {
  require start < file.place_count(), leader < file.place_count()

  own = file.ends[start]
  Line {
    own_legs_at: own.legs_at,
    far_legs_at: file.starts[leader].legs_at,
    first_cell: own.cell,
    stride: side,
  }
}

proof fn far_route_is_over_limit(
  file: File,
  entry: Entry,
  record_at: Int,
  line: Line,
  member: Member,
  limit: u32,
) {
  require file.has_routes(entry, record_at), file.has_line(line)
  claim if file.least_units(entry, line.own_legs_at) > limit / file.unit {
    file.line_answer(entry, record_at, line, member) > limit
  }

  units = file.line_units(entry, line, member)
  prove units >= file.least_units(entry, line.own_legs_at)
  prove if units > limit / file.unit { units * file.unit > limit }
  routed_answer_is_bounded(
    file,
    entry,
    record_at,
    units,
    digits.cell_of(line.first_cell, line.stride, member),
  )
}

proof fn far_tile_is_over_limit(file: File, start: Size, limit: u32, group: Int, member: Member) {
  require start < file.place_count(), 0 <= group < file.order.size / side
  claim if file.is_far(file.starts[start], group, limit / file.unit) {
    file.may_list(start, limit, file.order[group * side + member], promise.unreachable)
  }

  member_follows_leader(file, group, 0)
  leader = file.order[group * side]
  entry = file.entry_for(start, leader)
  if file.is_far(file.starts[start], group, limit / file.unit) {
    journey_is_sound(file, start, leader)
    answer_by_leader(file, start, group, member)
    far_route_is_over_limit(
      file,
      entry,
      file.record_at(entry, file.starts[start]),
      row_line(file, start, leader),
      member,
      limit,
    )
  }
}
