// Decides which places become hubs, and how many, by trying them on a sample of the tiles.

import parallel
import random
import ../../format/bits { Width, Writer }
import ../../format/v1/legs
import ./grid { Grid }
import ./network { Network, group_legs }
import ./routing { LegSeconds, Sheet, Sketch }

// Four times as many of either take over twice as long, for a file that's about 3% smaller.
const max_candidates = 1024
const max_samples = 1024

// How many candidates are scored side by side. It's fixed, so that the file is the same on any
// number of cores.
const batch_size = 16

// Each count is about half as many again as the last, up to the most that a file can hold.
const counts_to_try = [1, 3, 7, 11, 15, 23, 31, 47, 63, 95, 127, 191, 255]

// Returns the places that seem to make the smallest file. A hub's legs take room, so there are none
// if the times follow no pattern.
pub fn choose(grid: Grid, base_width: Width) -> List<Int> {
  // Hubs look better than they are on the tiles that they were chosen for, so these are others.
  trial_tiles = sample_tiles(grid.group_count(), seed: 2)
  var ranking = Ranking.new(grid), setbacks = 0
  var best_count = 0, best_size = estimated_size(grid, [], base_width, trial_tiles)
  for count in counts_to_try {
    ranking.grow_to(count)
    size = estimated_size(grid, ranking.hubs, base_width, trial_tiles)
    if size < best_size {
      (best_count, best_size, setbacks) = (ranking.hubs.size, size, 0)
    } else {
      setbacks += 1
    }

    if setbacks == 2 or ranking.hubs.size < count { break }
  }

  copy ranking.hubs[..best_count]
}

// Returns pairs of groups.
fn sample_tiles(group_count: Int, seed: Int) -> List<(Int, Int)> {
  if group_count * group_count <= max_samples {
    return List.filled_by(group_count * group_count, i => (i / group_count, i % group_count))
  }

  var rng = random.new(seed)
  List.filled_by(max_samples, _ => (rng.below(group_count), rng.below(group_count)))
}

// Returns the bits that the legs and records would take, for each tile.
fn estimated_size(grid: Grid, hubs: [Int], base_width: Width, tiles: [(Int, Int)]) -> F64 {
  network = Network.new(grid, hubs, base_width)
  leg_sizes = parallel.map(network.legs, group => {
    var out = Writer.new()
    group.write(edit out)
    out.size()
  })

  record_sizes = parallel.map(tiles, ((rows, columns)) => {
    size = F64(network.records(grid, min(rows, columns), max(rows, columns)).size())
    if rows == columns { size } else { size / 2.0 }
  })

  F64(leg_sizes.sum()) / F64(grid.group_count().pow(2)) + record_sizes.sum() / F64(tiles.size)
}

// A tile, and how far the hubs so far overshoot its windows.
data Sample { rows: Int, columns: Int, sketch: Sketch, excess: Sheet, score: F32 }

// `gain` is how much the candidate helped when there were `hub_count` hubs.
data Offer { candidate: Int, gain: F64, hub_count: Int }

fn is_better(a: Offer, b: Offer) -> Bool { a.gain > b.gain }

// Takes hubs one at a time, each the candidate that explains the most of what's left. Candidates
// are numbered from 1, as hubs are.
type Ranking {
  candidates: List<Int>,
  leg_seconds: List<LegSeconds>,
  samples: List<Sample>,
  offers: Heap<Offer>,
  hubs: List<Int>,
}

fn Ranking.new(grid: Grid) -> Ranking {
  // The order keeps neighbors together, so these are spread over the whole city.
  count = min(grid.order.size, max_candidates)
  candidates = List.filled_by(count, i => grid.order[i * grid.order.size / count])
  unit = legs.unit_for(grid.tolerance)
  leg_seconds = parallel.filled_by(grid.group_count(), group => {
    LegSeconds.of(group_legs(grid, group, candidates, unit), unit)
  })

  var samples = parallel.map(sample_tiles(grid.group_count(), seed: 1), ((rows, columns)) => {
    sketch = Sketch.of(grid.targets(rows, columns))
    Sample { rows, columns, sketch, excess: routing.sheet_of(F32.infinity()), score: 0.0 }
  })

  add_hub(edit samples, leg_seconds, 0)
  var offers = Heap<Offer>()
  for candidate in 1..=count {
    offers.push(Offer { candidate, gain: F64.infinity(), hub_count: -1 }, is_better)
  }

  Ranking { candidates, leg_seconds, samples, offers, hubs: [] }
}

// Stops short if no candidate would help.
fn Ranking.grow_to(edit self, count: Int) {
  for _ in @hubs.size..count {
    // Each batch but the last scores some offer that wasn't up to date, and none is scored twice.
    for _ in 0..@candidates.size {
      stale = @take_stale()
      if stale.is_empty() { break }
      gains = parallel.map(stale, candidate => gain_from(@samples, @leg_seconds, candidate))
      for i, gain in gains {
        if gain <= 0.0 { continue }
        @offers.push(Offer { candidate: stale[i], gain, hub_count: @hubs.size }, is_better)
      }
    }

    best = @offers.pop(is_better) else return
    add_hub(edit @samples, @leg_seconds, best.candidate)
    @hubs.push(@candidates[best.candidate - 1])
  }
}

// Returns a batch of candidates to score again. A gain can only fall as hubs are added, so an old
// offer can wait until it comes to the top.
fn Ranking.take_stale(edit self) -> List<Int> {
  var stale = List<Int>()
  while stale.size < batch_size and @offers.peek() is some(top) and top.hub_count < @hubs.size {
    stale.push(top.candidate)
    _ = @offers.pop(is_better)
  }

  stale
}

// Halving a large correction saves no more room than halving a small one, so the square roots keep
// the worst tiles from deciding everything.
simd fn gain_from(samples: [Sample], leg_seconds: [LegSeconds], candidate: Int) -> F64 {
  var gain = 0.0
  for sample in samples {
    if sample.score == 0.0 { continue }
    to_hub = leg_seconds[sample.rows].to_hubs[candidate]
    from_hub = leg_seconds[sample.columns].from_hubs[candidate]
    score =
      sample.sketch.score(sample.excess, sample.sketch.base(to_hub, from_hub), to_hub, from_hub)
    gain += F64(sample.score.sqrt() - score.sqrt())
  }

  gain
}

simd fn add_hub(edit samples: [Sample], leg_seconds: [LegSeconds], candidate: Int) {
  for edit sample in samples {
    to_hub = leg_seconds[sample.rows].to_hubs[candidate]
    from_hub = leg_seconds[sample.columns].from_hubs[candidate]
    base = sample.sketch.base(to_hub, from_hub)
    sample.score = sample.sketch.score(sample.excess, base, to_hub, from_hub)
    sample.sketch.add_route(edit sample.excess, base, to_hub, from_hub)
  }
}
