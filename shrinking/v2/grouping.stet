// Orders the places so that each group of 16 is close together. The journeys of a tile then tend to
// go the same way, and a few hubs explain them all.
//
// There's no map, so a place is described by its times to some landmarks. The places are sorted
// along the direction in which those differ most, and cut in two, and then so is each part.
//
// Slow places (slow_places.stet) come last, where they share as few groups as they can.

import parallel
import random
import ../../format/promise { unreachable }
import ../../format/v2/digits { side }
import ../../format/v2/legs { Unit }
import ./slow_places

const landmark_count = 128
const direction_rounds = 8

// About this many places are enough to find a direction.
const max_voters = 1024

// A city whose numbers came from the same shuffle could undo it, so this isn't a common seed.
const shuffle_seed = 0x4855_4254

type Profile = [F32; landmark_count]

// The `unit` is the finest that legs may be counted in.
pub fn order_places(times: [u32], place_count: Size, unit: Unit) -> List<Int> {
  if place_count <= side { return List.filled_by(place_count, place => place) }

  var order = shuffled_places(place_count)
  landmarks = landmarks_among(order)
  profiles =
    parallel.filled_by(place_count, place => profile_of(times, place_count, landmarks, place))

  are_slow = slow_places.find(times, order, landmarks, unit)
  bounds = put_slow_last(edit order, are_slow)
  cut_into_groups(edit order, bounds, profiles)
  order
}

// Landmarks and voters are picked at even steps. In the city's own order, such as a grid's row by
// row, those could all be on one street, and would say nothing about the way across it.
fn shuffled_places(place_count: Size) -> List<Int> {
  var places = List.filled_by(place_count, place => place), rng = random.new(shuffle_seed)
  rng.shuffle(edit places)
  places
}

fn landmarks_among(places: [Int]) -> List<Int> {
  List.filled_by(landmark_count, k => places[k * places.size / landmark_count]).sorted()
}

// Returns the bounds of the parts that this makes. The slow places that fill out the others' last
// group are a part of their own, so that the cuts of the rest fall between groups.
fn put_slow_last(edit order: [Int], are_slow: [Bool]) -> List<Int> {
  order.sort_by_int(place => Int(are_slow[place]))
  usual_count = are_slow.count(is_slow => not is_slow)
  var bounds: List<Int> = [0, usual_count, min(usual_count.round_up(side), order.size), order.size]
  bounds.dedup()
  bounds
}

// Cuts each part between the bounds in two, again and again, until none is more than a group.
fn cut_into_groups(edit order: [Int], take bounds: List<Int>, profiles: [Profile]) {
  // Each round but the last adds a part, and no part is empty, so there can't be more rounds.
  for _ in 0..order.size {
    cuts = parallel.map_parts(edit order, bounds, (_, edit places) => cut(edit places, profiles))
    if cuts.all(at => at is none) { break }

    var finer: List<Int> = [0]
    for part, at in cuts {
      if at is some(size) { finer.push(bounds[part] + size) }
      finer.push(bounds[part + 1])
    }

    bounds = finer
  }
}

simd fn profile_of(times: [u32], place_count: Size, landmarks: [Int], place: Int) -> Profile {
  var outward = [u32(0); landmark_count], back = [u32(0); landmark_count]
  for k, landmark in landmarks {
    outward[k] = times[place * place_count + landmark]
    back[k] = times[landmark * place_count + place]
  }

  // Where one way is impossible, the other stands in for it. A landmark that's cut off both ways
  // counts as far away, but not so far as to drown out the rest.
  var profile = [F32(0); landmark_count], longest = F32(0)
  for k in 0..landmark_count {
    (quicker, slower) = (min(outward[k], back[k]), max(outward[k], back[k]))
    profile[k] = F32(quicker) + F32(if slower == unreachable { quicker } else { slower })
    if quicker != unreachable and profile[k] > longest { longest = profile[k] }
  }

  far = 2.0 * longest + 1.0
  for k in 0..landmark_count {
    profile[k] = if profile[k] < far { profile[k] } else { far }
  }

  // Being slow to get in and out of says nothing about where a place is.
  mean = dot(profile, [1.0 / F32(landmark_count); landmark_count])
  for k in 0..landmark_count { profile[k] -= mean }
  profile
}

// Sorts the places, and returns how many of them go in the first part. A group stays whole.
simd fn cut(edit places: [Int], profiles: [Profile]) -> Int? {
  if places.size <= side { return none }

  direction = widest_direction(places, profiles)
  var keyed = List<(Int, Int)>()
  for place in places {
    keyed.push((dot(profiles[place], direction).to_int() else panic("times are finite"), place))
  }

  keyed.sort_by_int(pair => pair.0)
  for i, (_, place) in keyed { places[i] = place }
  cleanest_cut(keyed.map(pair => F64(pair.0)))
}

// Finds the first principal component, by power iteration. It has a length of 1, or else 0.
inline fn widest_direction(places: [Int], profiles: [Profile]) -> Profile {
  count = min(places.size, max_voters)
  var voters = List.filled_by(count, i => profiles[places[i * places.size / count]])
  var total = [F32(0); landmark_count]
  for voter in voters {
    for k in 0..landmark_count { total[k] += voter[k] }
  }

  var direction = [F32(0); landmark_count], furthest = F32(-1)
  for edit voter in voters {
    for k in 0..landmark_count { voter[k] -= total[k] * (1.0 / F32(count)) }
    distance = dot(voter, voter)
    if distance > furthest { (direction, furthest) = (copy voter, distance) }
  }

  for _ in 0..direction_rounds {
    along = normalized(direction)
    direction = [F32(0); landmark_count]
    for voter in voters {
      // Without the division, the longest times would overflow an F32.
      weight = dot(voter, along) / (furthest.sqrt() + 1.0)
      for k in 0..landmark_count { direction[k] += weight * voter[k] }
    }
  }

  normalized(direction)
}

// Returns the cut that best separates the sorted keys, such as one along a river. Neither part is
// much under an eighth of the whole, so that there are few rounds.
fn cleanest_cut(keys: [F64]) -> Int {
  total = keys.sum()
  var before = 0.0, best = side, best_score = -1.0
  for at in side..keys.size by side {
    before += keys[at - side..at].sum()
    if min(at, keys.size - at) + side < keys.size / 8 { continue }
    after = total - before
    score = before * before / F64(at) + after * after / F64(keys.size - at)
    if score > best_score { (best, best_score) = (at, score) }
  }

  best
}

inline fn normalized(profile: Profile) -> Profile {
  length = dot(profile, profile).sqrt()
  var scaled = profile
  if length > 0.0 {
    for k in 0..landmark_count { scaled[k] /= length }
  }

  scaled
}

// Adds by halves, so that most of the work is vector instructions.
inline fn dot(a: Profile, b: Profile) -> F32 {
  var sums = [F32(0); 16], eight = [F32(0); 8], four = [F32(0); 4]
  for block in 0..landmark_count / 16 {
    for k in 0..16 { sums[k] += a[block * 16 + k] * b[block * 16 + k] }
  }

  for k in 0..8 { eight[k] = sums[k] + sums[k + 8] }
  for k in 0..4 { four[k] = eight[k] + eight[k + 4] }
  (four[0] + four[2]) + (four[1] + four[3])
}
