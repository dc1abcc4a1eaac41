// Picks the places in reach out of a row of times, 64 at a time.

part of hubtimes

simd fn arrivals_within(times: [u32], limit: u32) -> List<Arrival> {
  claim lists_up_to(result, times, limit, times.size)
  claim never panics
  claim terminates

  var blocks = List.filled(times.size / 64, u64(0)), count = 0
  for block in 0..times.size / 64 {
    invariant every done in 0..block { marks_within(blocks[done], times, done, limit, 0) }

    blocks[block] = mask_within(times, block, limit)
    count += blocks[block].count_ones()
  }

  var arrivals = List<Arrival>()
  arrivals.reserve_exact(count + times.size % 64)
  for block, found in blocks {
    var left = found
    spec var next = 0
    while left != 0 {
      invariant 0 <= next <= 64 and marks_within(left, times, block, limit, next)
      invariant lists_up_to(arrivals, times, limit, block * 64 + next)
      decreases left

      place = block * 64 + masks.first_set_bit(left)
      arrivals.push(Arrival { place, seconds: times[place] })
      spec next = masks.first_set_bit(left) + 1
      left = masks.clear_first_set_bit(left)
    }
  }

  for place in blocks.size * 64..times.size {
    invariant lists_up_to(arrivals, times, limit, place)

    if times[place] <= limit { arrivals.push(Arrival { place, seconds: times[place] }) }
  }

  arrivals
}

// Whether the arrivals are exactly the places before `end` that are within the limit, in order.
spec fn lists_up_to(arrivals: [Arrival], times: [u32], limit: u32, end: Int) -> Bool {
  end <= times.size
    and is_in_order(arrivals)
    and (every one in arrivals {
      one.place < end and one.seconds == times[one.place] and one.seconds <= limit
    })
    and every place in 0..end {
      if times[place] <= limit {
        any one in arrivals { one.place == place }
      }
    }
}

// Returns a bit for each of a block's 64 times.
inline fn mask_within(times: [u32], block: Size, limit: u32) -> u64 {
  require block * 64 + 64 <= times.size
  claim marks_within(result, times, block, limit, 0)

  ~masks.bitmask_x64(k => times[block * 64 + k] > limit)
}

spec fn marks_within(mask: u64, times: [u32], block: Int, limit: u32, first: Int) -> Bool {
  every k in 0..64 {
    has_bit(mask, k) == (k >= first and times[block * 64 + k] <= limit)
  }
}
