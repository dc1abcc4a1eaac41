// Lays out a file as file.stet describes it. Apps never run this, so unlike the reader it may keep
// guards that only a bug in the shrinker could fail.

import parallel
import ../envelope { place_width }
import ./digits { side }
import ./file
import ./legs { Legs, Run, leg_size }
import ./tile { Tile, entry_size }

// Each tile's `record_at` is in `records`, which may also have some that no tile uses.
pub data Strip { tiles: List<Tile>, records: List<u8> }

// A block is a power of 2.
fn blocks_for(size: Int, block_power: Int) -> Int { (size + (1 << block_power) - 1) >> block_power }

fn Strip.block_count(self, block_power: Int) -> Int {
  @tiles.sum(one => blocks_for(one.record_size(), block_power))
}

pub data Contents { tolerance: u32, order: [Int], hubs: [Int], legs: read Legs, strips: [Strip] }

pub fn write(contents: Contents) -> List<u8> {
  (strips, is_wide) = (contents.strips, contents.legs.is_wide)
  (block_power, block_counts) = smallest_block(strips)
  var bytes = header_of(contents, block_power, block_counts)
  bytes.grow_to(bytes.size.round_up(16), 0)
  write_legs(edit bytes, contents.legs)

  index_at = bytes.size
  row_size = strips.size * entry_size(is_wide)
  var bounds: List<Int> = [index_at + strips.size * row_size]
  for group, count in block_counts { bounds.push(bounds[group] + (count << block_power)) }

  var whole = List.filled(bounds[strips.size] + envelope.checksum_size, u8(0))
  whole.truncate(bounds[strips.size])
  whole[..index_at].copy_from(bytes)
  row_bounds = List.filled_by(strips.size + 1, group => index_at + group * row_size)
  parallel.parts(edit whole, row_bounds, (group, edit row) => {
    strips[group].write_entries(edit row, block_power, is_wide)
  })

  parallel.parts(edit whole, bounds, (group, edit out) => {
    strips[group].write_records(edit out, block_power)
  })

  envelope.with_checksum(whole)
}

// Returns the least power at which 16 bits can count each strip's blocks, and those counts.
fn smallest_block(strips: [Strip]) -> (Int, List<Int>) {
  for power in 2..=file.max_block_power {
    counts = parallel.map(strips, strip => strip.block_count(power))
    if counts.all(count => count <= 0xFFFF) { return (power, counts) }
  }

  panic("a strip has more records than its blocks can count")
}

fn header_of(contents: Contents, block_power: Int, block_counts: [Int]) -> List<u8> {
  place_count = contents.order.size
  var out = envelope.start(file.version)
  out.put(place_count, 32)
  out.put(Int(contents.tolerance), 32)
  out.put(contents.legs.unit, 16)
  out.put(contents.hubs.size, 8)
  out.put(Int(contents.legs.is_wide), 1)
  out.put(Int(contents.legs.is_shared()), 1)
  out.put(block_power, 6)
  for place in contents.order { out.put(place, place_width(place_count)) }
  for place in contents.hubs { out.put(place, place_width(place_count)) }
  for count in block_counts { out.put(count, 16) }
  out.finish()
}

fn write_legs(edit out: List<u8>, all_legs: Legs) {
  if all_legs.hub_count == 0 { out.grow_by(side * leg_size(all_legs.is_wide), 0) }
  write_runs(edit out, all_legs.to_hubs, all_legs.is_wide)
  if not all_legs.is_shared() { write_runs(edit out, all_legs.from_hubs, all_legs.is_wide) }
}

fn write_runs(edit out: List<u8>, runs: [Run], is_wide: Bool) {
  for run in runs {
    for leg in run {
      if is_wide { out.put_le16(leg) } else { out.push(u8(leg)) }
    }
  }
}

fn Strip.write_entries(self, edit row: [u8], block_power: Int, is_wide: Bool) {
  var block = 0
  for column, one in @tiles {
    one.write_entry(edit row.chunk(column, entry_size(is_wide)), u16(block), is_wide)
    block += blocks_for(one.record_size(), block_power)
  }
}

fn Strip.write_records(self, edit out: [u8], block_power: Int) {
  var block = 0
  for one in @tiles {
    size = one.record_size()
    out[block << block_power..][..size].copy_from(@records[one.record_at..][..size])
    block += blocks_for(size, block_power)
  }
}
