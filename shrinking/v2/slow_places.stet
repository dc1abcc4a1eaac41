// Finds the places that are far from all the others, such as those that are slow to leave or to
// reach. Each costs its whole group wide digits, so it pays to group them together.

import parallel
import ../../format/v2/digits { side }
import ../../format/v2/legs { Unit, max_narrow_leg }

// In the thick of a city, a place has enough neighbors within little more than one spacing. This
// margin keeps the outskirts from counting as slow. Four times as far is 16 times the area, which
// allows for land that's about a tenth as built up. It's a round number, and not a measured one.
const outskirts_factor = 4

// Says of each place whether it's slow, which is when too few others are near it. The `places` are
// all of them, shuffled, and the `landmarks` are a sample of those.
pub fn find(times: [u32], places: [Int], landmarks: [Int], unit: Unit) -> List<Bool> {
  require not landmarks.is_empty()

  // What's near goes by the city's own scale, so that places aren't slow just because all times are
  // long. A delay that a leg of one byte can explain doesn't count either.
  spacing = usual_spacing(times, places.size, landmarks)
  limit = outskirts_factor * Int(spacing) + max_narrow_leg * unit

  // A group's worth is enough. A small city needs fewer, since its landmarks are closer together.
  enough = min(places.size.ceil_div(landmarks.size), side)
  parallel.filled_by(places.size, place => not has_neighbors(times, places, place, limit, enough))
}

// Returns the median time from a landmark to the nearest other one.
fn usual_spacing(times: [u32], place_count: Size, landmarks: [Int]) -> u32 {
  require not landmarks.is_empty()

  spacings = parallel.map(landmarks, landmark => {
    others = landmarks.filter(other => other != landmark)
    others.map(other => time_apart(times, place_count, landmark, other)).min()
      else panic("there are other landmarks")
  })

  spacings.sorted()[landmarks.size / 2]
}

// Whether enough other places are within the limit. As they're shuffled, this usually ends early.
fn has_neighbors(times: [u32], places: [Int], place: Int, limit: Int, enough: Int) -> Bool {
  var found = 0
  for other in places {
    if other != place and time_apart(times, places.size, place, other) <= limit { found += 1 }
    if found == enough { return true }
  }

  false
}

// Returns the slower of the two ways, so a journey that can't be made counts as the longest.
fn time_apart(times: [u32], place_count: Size, one: Int, other: Int) -> u32 {
  max(times[one * place_count + other], times[other * place_count + one])
}
