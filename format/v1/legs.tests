import ../bits { Writer }

type Run = [u32; side]

// Each list has a run for each hub.
data GroupLegs { to_hubs: List<Run>, from_hubs: List<Run> }

// This is how version 1 wrote them.
fn GroupLegs.write(self, edit out: Writer) {
  is_shared = @to_hubs == @from_hubs
  runs = if is_shared { @to_hubs } else { @to_hubs + @from_hubs }
  var longest = u32(0)
  for run in runs {
    for leg in run { longest = max(longest, leg) }
  }

  width = bits.width_for(longest)
  out.put(width, 6)
  out.put(Int(is_shared), 1)
  for run in runs {
    for leg in run { out.put(Int(leg), width) }
  }
}

test "legs read back as they were written" (pairs: List<(Run, Run)>) {
  zeros = [u32(0); side]
  legs = GroupLegs {
    to_hubs: [zeros] + pairs.map(pair => pair.0),
    from_hubs: [zeros] + pairs.map(pair => pair.1),
  }

  var out = Writer.new()
  legs.write(edit out)
  size = out.size()
  bytes = out.finish() + List.filled(bits.padding, u8(0))
  expect Stored.at(bytes, 0, size - 1, pairs.size, 1) is none

  stored = try Stored.at(bytes, 0, size, pairs.size, 1)
  expect stored.end == size
  for hub in 0..=pairs.size {
    for member in 0..side {
      expect stored.to_hubs.leg(bytes, hub, member, 1, proof_only(pairs.size))
        == legs.to_hubs[hub][member]
      expect stored.from_hubs.leg(bytes, hub, member, 1, proof_only(pairs.size))
        == legs.from_hubs[hub][member]
    }
  }
}

test "legs that could overflow are refused" {
  bytes: List<u8> = [u8(20)] + List.filled(200, u8(0))
  expect Stored.at(bytes, 0, 1000, 0, 15) is not none
  expect Stored.at(bytes, 0, 1000, 0, 1 << 30) is none
}
