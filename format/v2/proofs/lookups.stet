// Why a row agrees with single lookups, and why a tile that's ruled out has no place in reach.

part of file

proof fn journey_is_sound(file: File, start: Size, end: Size) {
  require start < file.place_count(), end < file.place_count()

  spec entry = file.entry_for(start, end)
  spec record_at = file.record_at(entry, file.starts[start])
  claim if entry.kind() < tile.mirrored { file.has_routes(entry, record_at) }
  claim if entry.kind() == tile.exact { record_at + tile.exact_size <= file.bytes.size }
}

proof fn member_follows_leader(file: File, group: Int, member: Member) {
  require 0 <= group < file.order.size / side

  spec leader = file.order[group * side]
  claim leader < file.place_count()
  claim file.ends[leader].entry_at == group * entry_size(file.is_wide)
  claim file.ends[leader].legs_at == file.from_hubs_at + group * file.group_legs_size
  claim follows(
    file.starts,
    file.ends,
    file.order[group * side + member],
    leader,
    member,
    file.is_wide,
  )
}

// The answer for each of a group's places comes from the tile that its leader's does.
proof fn answer_by_leader(file: File, start: Size, group: Int, member: Member) {
  require start < file.place_count(), 0 <= group < file.order.size / side
  require file.order[group * side] < file.place_count()

  spec leader = file.order[group * side]
  spec place = file.order[group * side + member]
  spec there = file.entry_for(start, leader)
  spec back = file.entry_for(leader, start)
  spec is_other = place < file.place_count() and place != start
  claim if is_other and there.kind() < tile.mirrored {
    file.answer(start, place) == file.line_answer(
      there,
      file.record_at(there, file.starts[start]),
      row_line(file, start, leader),
      member,
    )
  }

  claim if is_other and there.kind() == tile.mirrored and back.kind() < tile.mirrored {
    file.answer(start, place) == file.line_answer(
      back,
      file.record_at(back, file.starts[leader]),
      column_line(file, start, leader),
      member,
    )
  }

  claim if is_other and there.kind() == tile.impossible {
    file.answer(start, place) == promise.unreachable
  }

  member_follows_leader(file, group, member)
}

spec fn row_line(file: File, start: Size, leader: Size) -> Line {
  require start < file.place_count(), leader < file.place_count()

  own = file.starts[start]
  Line {
    own_legs_at: own.legs_at,
    far_legs_at: file.ends[leader].legs_at,
    first_cell: own.cell,
    stride: 1,
  }
}

spec fn column_line(file: File, start: Size, leader: Size) -> Line {
  require start < file.place_count(), leader < file.place_count()

  own = file.ends[start]
  Line {
    own_legs_at: own.legs_at,
    far_legs_at: file.starts[leader].legs_at,
    first_cell: own.cell,
    stride: side,
  }
}

proof fn far_route_is_over_limit(
  file: File,
  entry: Entry,
  record_at: Int,
  line: Line,
  member: Member,
  limit: u32,
) {
  require file.has_routes(entry, record_at), file.has_line(line)
  claim if file.least_units(entry, line.own_legs_at) > limit / file.unit {
    file.line_answer(entry, record_at, line, member) > limit
  }
}
