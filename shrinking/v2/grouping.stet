// Orders the places so that each group of 16 is close together. The journeys of a tile then tend to
// go the same way, and a few hubs explain them all.
//
// There's no map, so a place is described by its times to some landmarks. The places are sorted
// along the direction in which those differ most, and cut in two, and then so is each part.
//
// A place that's far from all the others, such as one that's slow to leave, costs its whole group
// wide digits. So those places come last, where they share as few groups as they can.

import parallel
import random
import ../../format/promise { unreachable }
import ../../format/v2/digits { side }

const landmark_count = 128
const direction_rounds = 8

// About this many places are enough to find a direction.
const max_voters = 1024

// A city whose numbers came from the same shuffle could undo it, so this isn't a common seed.
const shuffle_seed = 0x4855_4254

type Profile = [F32; landmark_count]

// A place isn't set apart for a delay of up to `longest_leg` seconds, since legs can explain that.
pub fn order_places(times: [u32], place_count: Size, longest_leg: Int) -> List<Int> {
  var order = List.filled_by(place_count, place => place)
  if place_count <= side { return order }

  // Landmarks and voters are picked at even steps. In the city's own order, such as a grid's row by
  // row, those could all be on one street, and would say nothing about the way across it.
  var rng = random.new(shuffle_seed)
  rng.shuffle(edit order)
  landmarks = List.filled_by(landmark_count, k => order[k * place_count / landmark_count]).sorted()

  profiles =
    parallel.filled_by(place_count, place => profile_of(times, place_count, landmarks, place))

  // The slow places that fill out the others' last group are a part of their own, so that the cuts
  // of the rest fall between groups.
  usual_count = put_slow_last(edit order, times, landmarks, longest_leg)
  var bounds: List<Int> = [
    0,
    usual_count,
    min(usual_count.round_up(side), place_count),
    place_count,
  ]
  bounds.dedup()

  // Each round but the last adds a part, and no part is empty, so there can't be more rounds.
  for _ in 0..place_count {
    cuts = parallel.map_parts(edit order, bounds, (_, edit places) => cut(edit places, profiles))
    if cuts.all(at => at is none) { break }

    var finer: List<Int> = [0]
    for part, at in cuts {
      if at is some(size) { finer.push(bounds[part] + size) }
      finer.push(bounds[part + 1])
    }

    bounds = finer
  }

  order
}

// Returns how many places aren't slow.
fn put_slow_last(edit order: [Int], times: [u32], landmarks: [Int], longest_leg: Int) -> Int {
  place_count = order.size
  spacings = parallel.map(landmarks, landmark => {
    others = landmarks.filter(other => other != landmark)
    others.map(other => time_apart(times, place_count, landmark, other)).min()
      else panic("there are other landmarks")
  })

  // This goes by the city's own scale, so that places aren't slow just because all times are long.
  limit = 4 * spacings.sorted()[landmark_count / 2] + longest_leg
  are_slow = parallel.filled_by(place_count, place => is_slow(times, order, place, limit))
  order.sort_by_int(place => Int(are_slow[place]))
  place_count - are_slow.count(verdict => verdict)
}

// Whether too few places are within the limit to fill a group. A small city needs fewer, since its
// landmarks are closer together. As the places are shuffled, the search usually ends early.
fn is_slow(times: [u32], places: [Int], place: Int, limit: Int) -> Bool {
  var missing = min(places.size.ceil_div(landmark_count), side)
  for other in places {
    if other != place and time_apart(times, places.size, place, other) <= limit { missing -= 1 }
    if missing == 0 { return false }
  }

  true
}

// Returns the slower of the two ways, so a journey that can't be made counts as the longest.
fn time_apart(times: [u32], place_count: Size, one: Int, other: Int) -> Int {
  max(times[one * place_count + other], times[other * place_count + one])
}

simd fn profile_of(times: [u32], place_count: Size, landmarks: [Int], place: Int) -> Profile {
  var outward = [u32(0); landmark_count], back = [u32(0); landmark_count]
  for k, landmark in landmarks {
    outward[k] = times[place * place_count + landmark]
    back[k] = times[landmark * place_count + place]
  }

  // Where one way is impossible, the other stands in for it. A landmark that's cut off both ways
  // counts as far away, but not so far as to drown out the rest.
  var profile = [F32(0); landmark_count], longest = F32(0)
  for k in 0..landmark_count {
    (quicker, slower) = (min(outward[k], back[k]), max(outward[k], back[k]))
    profile[k] = F32(quicker) + F32(if slower == unreachable { quicker } else { slower })
    if quicker != unreachable and profile[k] > longest { longest = profile[k] }
  }

  far = 2.0 * longest + 1.0
  for k in 0..landmark_count {
    profile[k] = if profile[k] < far { profile[k] } else { far }
  }

  // Being slow to get in and out of says nothing about where a place is.
  mean = dot(profile, [1.0 / F32(landmark_count); landmark_count])
  for k in 0..landmark_count { profile[k] -= mean }
  profile
}

// Sorts the places, and returns how many of them go in the first part. A group stays whole.
simd fn cut(edit places: [Int], profiles: [Profile]) -> Int? {
  if places.size <= side { return none }

  direction = widest_direction(places, profiles)
  var keyed = List<(Int, Int)>()
  for place in places {
    keyed.push((dot(profiles[place], direction).to_int() else panic("times are finite"), place))
  }

  keyed.sort_by_int(pair => pair.0)
  for i, (_, place) in keyed { places[i] = place }
  cleanest_cut(keyed.map(pair => F64(pair.0)))
}

// Finds the first principal component, by power iteration. It has a length of 1, or else 0.
inline fn widest_direction(places: [Int], profiles: [Profile]) -> Profile {
  count = min(places.size, max_voters)
  var voters = List.filled_by(count, i => profiles[places[i * places.size / count]])
  var total = [F32(0); landmark_count]
  for voter in voters {
    for k in 0..landmark_count { total[k] += voter[k] }
  }

  var direction = [F32(0); landmark_count], furthest = F32(-1)
  for edit voter in voters {
    for k in 0..landmark_count { voter[k] -= total[k] * (1.0 / F32(count)) }
    distance = dot(voter, voter)
    if distance > furthest { (direction, furthest) = (copy voter, distance) }
  }

  for _ in 0..direction_rounds {
    along = normalized(direction)
    direction = [F32(0); landmark_count]
    for voter in voters {
      // Without the division, the longest times would overflow an F32.
      weight = dot(voter, along) / (furthest.sqrt() + 1.0)
      for k in 0..landmark_count { direction[k] += weight * voter[k] }
    }
  }

  normalized(direction)
}

// Returns the cut that best separates the sorted keys, such as one along a river. Neither part is
// much under an eighth of the whole, so that there are few rounds.
fn cleanest_cut(keys: [F64]) -> Int {
  total = keys.sum()
  var before = 0.0, best = side, best_score = -1.0
  for at in side..keys.size by side {
    before += keys[at - side..at].sum()
    if min(at, keys.size - at) + side < keys.size / 8 { continue }
    after = total - before
    score = before * before / F64(at) + after * after / F64(keys.size - at)
    if score > best_score { (best, best_score) = (at, score) }
  }

  best
}

inline fn normalized(profile: Profile) -> Profile {
  length = dot(profile, profile).sqrt()
  var scaled = profile
  if length > 0.0 {
    for k in 0..landmark_count { scaled[k] /= length }
  }

  scaled
}

// Adds by halves, so that most of the work is vector instructions.
inline fn dot(a: Profile, b: Profile) -> F32 {
  var sums = [F32(0); 16], eight = [F32(0); 8], four = [F32(0); 4]
  for block in 0..landmark_count / 16 {
    for k in 0..16 { sums[k] += a[block * 16 + k] * b[block * 16 + k] }
  }

  for k in 0..8 { eight[k] = sums[k] + sums[k + 8] }
  for k in 0..4 { four[k] = eight[k] + eight[k + 4] }
  (four[0] + four[2]) + (four[1] + four[3])
}
