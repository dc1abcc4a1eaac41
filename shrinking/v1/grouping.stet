// Orders the places so that each group of 16 is close together. The journeys of a tile then tend to
// go the same way, and a few hubs explain them all.
//
// There's no map, so a place is described by its times to a few landmarks. The places are sorted
// along the direction in which those differ most, and cut in two. Then each half gets new
// landmarks. ../grouping.stet is quicker, but leaves the places inside a group unsorted.

import ../../format/v1/tile { side }
import ./grid { longest_time }

const landmark_count = 16
const direction_rounds = 8

type Profile = [F64; landmark_count]

pub fn order_places(times: [u32], place_count: Size) -> List<Int> {
  var order = List.filled_by(place_count, place => place)
  sort_by_halves(edit order, times, place_count)
  order
}

// Sorting goes on inside a group, so that the rows which need corrections are alike.
fn sort_by_halves(edit places: [Int], times: [u32], place_count: Size) {
  decreases places.size

  if places.size <= 2 { return }
  sort_along_spread(edit places, times, place_count)
  middle = half_of(places.size)
  sort_by_halves(edit places[..middle], times, place_count)
  sort_by_halves(edit places[middle..], times, place_count)
}

// No group may straddle a cut.
fn half_of(size: Int) -> Int {
  if size > side { (size / side).ceil_div(2) * side } else { size / 2 }
}

fn sort_along_spread(edit places: [Int], times: [u32], place_count: Size) {
  profiles = centered_profiles(places, times, place_count)
  direction = widest_direction(profiles)
  var keyed = List.filled_by(places.size, i => (dot(profiles[i], direction), places[i]))
  keyed.sort_by(pair => pair.0)
  for i, (_, place) in keyed { places[i] = place }
}

fn centered_profiles(places: [Int], times: [u32], place_count: Size) -> List<Profile> {
  var profiles = List.filled(places.size, [0.0; landmark_count])
  for k in 0..landmark_count {
    landmark = places[k * places.size / landmark_count]
    outward = places.map(place => times[landmark * place_count + place])
    back = places.map(place => times[place * place_count + landmark])

    // A place that can't be reached counts as far away, but not so far as to drown out the rest.
    far = 2.0 * F64(max(longest_time(outward), longest_time(back))) + 1.0
    var total = 0.0
    for i, edit profile in profiles {
      profile[k] = min(F64(outward[i]), far) + min(F64(back[i]), far)
      total += profile[k]
    }

    for edit profile in profiles { profile[k] -= total / F64(places.size) }
  }

  // Being slow to get in and out of says nothing about where a place is.
  for edit profile in profiles {
    mean = dot(profile, [1.0 / F64(landmark_count); landmark_count])
    for edit time in profile { time -= mean }
  }

  profiles
}

// Finds the first principal component, by power iteration.
fn widest_direction(profiles: [Profile]) -> Profile {
  var direction = profiles.max_by(profile => dot(profile, profile)) else panic("there are places")
  for _ in 0..direction_rounds {
    length = dot(direction, direction).sqrt()
    if length == 0.0 { break }
    var next = [0.0; landmark_count]
    for profile in profiles {
      weight = dot(profile, direction) / length
      for k in 0..landmark_count { next[k] += weight * profile[k] }
    }

    direction = next
  }

  direction
}

fn dot(a: Profile, b: Profile) -> F64 {
  var sum = 0.0
  for k in 0..landmark_count { sum += a[k] * b[k] }
  sum
}
