// Finds a place by a code however it's typed. This is worked out from a file's codes as it's
// opened.

must not panic

const blank = ascii_set(" \t")

// Two codes are alike if they have the same plain form.
fn plain_form(code: Str) -> List<u8> {
  trimmed = code.bytes.trim_chars(blank)
  if trimmed.is_empty() or not trimmed.all(byte => byte.is_digit()) { return trimmed.lower_ascii() }

  // The last digit always stays, so that 0 isn't like the empty code.
  copy trimmed[min(trimmed.skip(0, "0"), trimmed.size - 1)..]
}

// The places of a file's codes, by their plain forms. A form that several codes share has none.
pub type Spellings { places: Map<List<u8>, Size?> }

// A code's position among the `codes` is its place.
pub fn Spellings.new(codes: Set<Text>) -> Spellings {
  var places = Map<List<u8>, Size?>()
  for place in 0..codes.size {
    form = plain_form(codes.key_at(place))
    places[form] = if places.has(form) { none } else { place }
  }

  Spellings { places }
}

// Returns the place whose code is like this one, unless there's none or more than one.
pub fn Spellings.place_like(self, code: Str) -> Size? { try @places.get(plain_form(code)) }
