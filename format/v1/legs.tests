import ../bits { Writer }
import ./writer { GroupLegs, Run }

test "legs read back as they were written" (pairs: List<(Run, Run)>) {
  zeros = [u32(0); side]
  legs = GroupLegs {
    to_hubs: [zeros] + pairs.map(pair => pair.0),
    from_hubs: [zeros] + pairs.map(pair => pair.1),
  }

  var out = Writer.new()
  legs.write(edit out)
  size = out.size()
  bytes = out.finish() + List.filled(bits.padding, u8(0))
  expect Stored.at(bytes, 0, size - 1, pairs.size, 1) is none

  stored = try Stored.at(bytes, 0, size, pairs.size, 1)
  expect stored.end == size
  for hub in 0..=pairs.size {
    for member in 0..side {
      expect stored.to_hubs.leg(bytes, hub, member, 1, proof_only(pairs.size))
        == legs.to_hubs[hub][member]
      expect stored.from_hubs.leg(bytes, hub, member, 1, proof_only(pairs.size))
        == legs.from_hubs[hub][member]
    }
  }
}

test "legs that could overflow are refused" {
  bytes: List<u8> = [u8(20)] + List.filled(200, u8(0))
  expect Stored.at(bytes, 0, 1000, 0, 15) is not none
  expect Stored.at(bytes, 0, 1000, 0, 1 << 30) is none
}
