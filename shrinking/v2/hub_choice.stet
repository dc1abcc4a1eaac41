// Decides which places become hubs, and how many, by trying them on a sample of the tiles.

import parallel
import random
import ../../format/v2/digits { Sheet, side }
import ../../format/v2/legs { Unit, max_hubs }
import ./fitting { Targets }
import ./grid { Grid }
import ./network { Between, Hub, Network, Tiler }
import ./routing { Excess, LegsByMember, PerProbe, Probes, probe_count }

// There are up to this many places to choose from, and as many whole groups. Four times as many
// make a file about 1% smaller.
const max_candidates = 128

const max_samples = 1024

// The sample's rows come from this many groups, and so do its columns.
const max_sample_groups = 64

// `size` is only for comparing two choices for the same table.
pub type Choice { pub hubs: List<Hub>, pub network: Network, size: Int }

// Returns the hubs and the legs that make the smallest file. The unit is at least `finest_unit`.
pub fn choose(grid: Grid, tolerance: u32, finest_unit: Unit) -> Choice {
  var best = choose_in(grid, tolerance, finest_unit)

  // A leg that's cut short costs digits in its own tiles. A longer unit mends that, but one that's
  // over half the tolerance may cost them in every tile.
  var last_tried = best.network.legs.unit
  unit_to_fit = best.network.unit_to_fit
  for unit in [min(unit_to_fit, Int(tolerance) / 2), unit_to_fit] {
    if unit <= last_tried { continue }
    last_tried = unit
    coarser = choose_in(grid, tolerance, unit)
    if coarser.size < best.size { best = coarser }
  }

  best
}

fn choose_in(grid: Grid, tolerance: u32, unit: Unit) -> Choice {
  var hubs = rank(grid, tolerance, unit)
  var all_hubs = Network.new(grid, hubs, tolerance, unit)
  best = best_trial(grid, all_hubs)
  hubs.truncate(best.hub_count)
  all_hubs.keep_hubs(best.hub_count)
  Choice { hubs, network: all_hubs, size: best.size }
}

// Returns the places that explain the most, best first. It stops short if no other would help.
fn rank(grid: Grid, tolerance: u32, unit: Unit) -> List<Hub> {
  candidates = candidates_for(grid)
  blocks = candidates.chunks(max_hubs).list()
  group_count = min(grid.group_count(), max_sample_groups)
  row_groups = List.filled_by(group_count, i => i * grid.group_count() / group_count)
  column_groups =
    List.filled_by(group_count, i => (2 * i + 1) * grid.group_count() / (2 * group_count))
  starts = parallel.map(
    row_groups,
    group => blocks.map(block => rounded_legs(network.spreads_to(grid, group, block), unit)),
  )
  ends = parallel.map(
    column_groups,
    group => blocks.map(block => rounded_legs(network.spreads_from(grid, group, block), unit)),
  )

  var samples = parallel.map(sample_tiles(group_count, seed: 1), between => {
    Sample.of(grid.sheet(row_groups[between.rows], column_groups[between.columns]), between, unit)
  })

  // An excess that's well inside the tolerance is about as good as none.
  slack = F32(tolerance) / F32(unit) * F32(probe_count)
  var hubs = List<Hub>()
  while hubs.size < max_hubs {
    gains =
      parallel.filled_by(blocks.size, block => gains_from(samples, starts, ends, block, slack))
    var best: Int? = none, best_gain = F32(0)
    for number, candidate in candidates {
      gain = gains[number / max_hubs][number % max_hubs]
      if gain > best_gain and hubs.all(hub => hub.place != candidate.place) {
        (best, best_gain) = (number, gain)
      }
    }

    number = best else break
    hubs.push(candidates[number])
    samples.parallel_chunks(
      64,
      (_, edit some_samples) => add_hub(edit some_samples, starts, ends, number),
    )
  }

  hubs
}

// The order keeps neighbors together, so these are spread over the whole city.
fn candidates_for(grid: Grid) -> List<Hub> {
  place_count = min(grid.order.size, max_candidates)
  group_count = min(grid.group_count(), max_candidates)
  places = List.filled_by(place_count, i => {
    Hub { place: grid.order[i * grid.order.size / place_count], whole_group: none }
  })

  groups = List.filled_by(group_count, i => {
    group = (2 * i + 1) * grid.group_count() / (2 * group_count)
    Hub { place: grid.places(group)[grid.places(group).size / 2], whole_group: group }
  })

  places + groups
}

fn rounded_legs(spreads: [network.Spread], unit: Unit) -> LegsByMember {
  routing.legs_by_member(spreads.map(spread => network.rounded(spread, unit, fitting.max_leg)))
}

fn sample_tiles(group_count: Int, seed: Int) -> List<Between> {
  if group_count * group_count <= max_samples {
    return List.filled_by(group_count * group_count, i => Between {
      rows: i / group_count,
      columns: i % group_count,
    })
  }

  var rng = random.new(seed)
  List.filled_by(max_samples, _ => Between {
    rows: rng.below(group_count),
    columns: rng.below(group_count),
  })
}

// A tile, and how well the hubs so far explain it. Its `anchor` is the excess of the best of them
// alone, and its `pair_score` that of the best that was seen beside an anchor. Using them all would
// favor hubs whose times are noisy, since one or another of them suits any journey by chance.
data Sample {
  between: Between,
  probes: Probes,
  anchor: PerProbe,
  anchor_score: u32,
  pair_score: u32,
}

// With no hubs, a tile has one route, whose legs have no length.
simd fn Sample.of(times: Sheet, between: Between, unit: Unit) -> Sample {
  probes = routing.probes_of(times, unit)
  var excess = Excess.new()
  excess.find(probes, routing.legs_by_member([]), routing.legs_by_member([]))
  score = excess.scores_with(probes.ceilings).of(0)
  Sample { between, probes, anchor: excess.of(0, probes), anchor_score: score, pair_score: score }
}

// Returns how much each candidate in a block would help. Halving a large correction saves no more
// room than halving a small one, so the square roots keep the worst tiles from deciding everything.
simd fn gains_from(
  samples: [Sample],
  starts: [List<LegsByMember>],
  ends: [List<LegsByMember>],
  block: Int,
  slack: F32,
) -> [F32; max_hubs] {
  var gains = [F32(0); max_hubs], excess = Excess.new()
  for sample in samples {
    excess.find(
      sample.probes,
      starts[sample.between.rows][block],
      ends[sample.between.columns][block],
    )
    scores = excess.scores_with(sample.anchor)
    before = (F32(sample.pair_score) + slack).sqrt()
    for hub in 0..max_hubs {
      gains[hub] += before - (F32(min(scores.of(hub), sample.pair_score)) + slack).sqrt()
    }
  }

  gains
}

simd fn add_hub(
  edit samples: [Sample],
  starts: [List<LegsByMember>],
  ends: [List<LegsByMember>],
  number: Int,
) {
  (block, hub) = (number / max_hubs, number % max_hubs)
  var excess = Excess.new()
  for edit sample in samples {
    excess.find(
      sample.probes,
      starts[sample.between.rows][block],
      ends[sample.between.columns][block],
    )
    sample.pair_score = min(sample.pair_score, excess.scores_with(sample.anchor).of(hub))
    alone = excess.scores_with(sample.probes.ceilings).of(hub)
    if alone < sample.anchor_score {
      (sample.anchor, sample.anchor_score) = (excess.of(hub, sample.probes), alone)
    }
  }
}

// `size` is that of a strip, times the number of tiles that were tried.
data Trial { hub_count: Int, size: Int }

const counts_to_try = [0, 1, 2, 3, 4, 6, 8, 12, 16, 24, 32, 48, max_hubs]

// Finds how many of a network's hubs make the smallest file. A hub's legs take room, so that's
// none if the times follow no pattern.
fn best_trial(grid: Grid, all_hubs: Network) -> Trial {
  // Hubs look better than they are on the tiles that they were chosen for, so these are others.
  tiles = sample_tiles(grid.group_count(), seed: 2)
  sheets = parallel.map(tiles, between => grid.sheet(between.rows, between.columns))
  all_legs = all_hubs.legs
  hub_size = side * legs.leg_size(all_legs.is_wide) * if all_legs.is_shared() { 1 } else { 2 }

  var counts = counts_to_try.map(count => min(count, all_legs.hub_count))
  counts.dedup()
  trials = parallel.map(counts, count => {
    var tiler = Tiler.new(all_hubs, count)
    for i, between in tiles {
      own_cells = grid.own_cells(between.rows, between.columns)
      _ = tiler.tile(Targets { quicker: sheets[i], slower: sheets[i], own_cells }, between)
    }

    size = tiler.records.size * grid.group_count() + count * hub_size * tiles.size
    Trial { hub_count: count, size }
  })

  trials.min_by(trial => trial.size) else panic("there's always a count of 0")
}
