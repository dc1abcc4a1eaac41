// Finds a place by its code, however that's typed. Nothing here is stored in a file.

must not panic

// The rule for what's forgiven, apart from the code that applies it.
spec fn is_alike(one: Str, other: Str) -> Bool { essence(one) == essence(other) }

// What's left of a code without the differences that are forgiven.
spec fn essence(code: [u8]) -> [u8] {
  inner = unpadded(code)
  if every byte in inner { '0' <= byte <= '9' } { return without_zeros(inner) }
  inner.map(byte => if 'A' <= byte <= 'Z' { byte - 'A' + 'a' } else { byte })
}

spec fn unpadded(code: [u8]) -> [u8] {
  decreases code.size

  if code.last() is some(' ' | '\t') { return unpadded(code[..code.size - 1]) }
  if code.first() is some(' ' | '\t') { unpadded(code[1..]) } else { code }
}

spec fn without_zeros(digits: [u8]) -> [u8] {
  if digits.size > 1 and digits[0] == '0' { without_zeros(digits[1..]) } else { digits }
}

// Whether this place's code is like the typed one, and no other place's is.
pub spec fn is_only_like(codes: Set<Text>, place: Int, typed: Str) -> Bool {
  0 <= place < codes.size
    and every other in 0..codes.size { is_alike(codes.key_at(other), typed) == (other == place) }
}

const blank = ascii_set(" \t")

// Two codes are alike if they have the same plain form.
fn plain_form(code: Str) -> List<u8> {
  claim result == essence(code)

  trimmed = code.bytes.trim_chars(blank)
  proof trimming_unpads(code)
  proof skipping_drops_zeros(trimmed)
  if trimmed.is_empty() or not trimmed.all(byte => byte.is_digit()) { return trimmed.lower_ascii() }

  // The last digit always stays, so that 0 isn't like the empty code.
  copy trimmed[min(trimmed.skip(0, "0"), trimmed.size - 1)..]
}

// The places of a file's codes, by their plain forms. A form that several codes share has none.
pub type Spellings { places: Map<List<u8>, Size?> }

pub spec fn Spellings.is_for(self, codes: Set<Text>) -> Bool {
  is_index_of(@places, codes, codes.size)
}

// Whether `places` is right for the first `count` codes.
spec fn is_index_of(places: Map<List<u8>, Size?>, codes: Set<Text>, count: Int) -> Bool {
  count <= codes.size
    and (every place in 0..count { places.has(essence(codes.key_at(place))) })
    and every form, found in places {
      match found {
        some(place) => place < count
          and every other in 0..count { (essence(codes.key_at(other)) == form) == (other == place) }
        none => any last in 0..count {
          essence(codes.key_at(last)) == form
            and any first in 0..last { essence(codes.key_at(first)) == form }
        }
      }
    }
}

// A code's position among the `codes` is its place.
pub fn Spellings.new(codes: Set<Text>) -> Spellings {
  claim result.is_for(codes)

  var places = Map<List<u8>, Size?>()
  for place in 0..codes.size {
    // A form keeps its place until a second code has it, and never gets one back.
    invariant is_index_of(places, codes, place)

    form = plain_form(codes.key_at(place))
    prove if places.has(form) {
      any first in 0..place { essence(codes.key_at(first)) == form }
    }

    places[form] = if places.has(form) { none } else { place }
  }

  Spellings { places }
}

// Returns the place whose code is like this one, unless there's none or more than one.
pub fn Spellings.place_like(self, code: Str) -> Size? { try @places.get(plain_form(code)) }

proof fn trimming_unpads(code: [u8]) {
  decreases code.size
  claim code.trim_chars(blank) == unpadded(code)

  if code.last() is some(' ' | '\t') {
    trimming_unpads(code[..code.size - 1])
  } else if code.first() is some(' ' | '\t') {
    trimming_unpads(code[1..])
  }
}

proof fn skipping_drops_zeros(digits: [u8]) {
  decreases digits.size
  claim if digits.size > 0 {
    digits[min(digits.skip(0, "0"), digits.size - 1)..] == without_zeros(digits)
  }

  if digits.size > 1 { skipping_drops_zeros(digits[1..]) }
}
