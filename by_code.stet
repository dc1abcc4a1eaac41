// Questions that name places by the city's own codes.

part of hubtimes

// This code, as it was typed, finds no place. In a file without codes, that's so of every code.
pub data UnknownCode { code: Text }

UnknownCode is Shown {
  fn text(self) -> Text { "no place has the code \"{@code}\"" }
}

// Like `open`, but questions forgive the case of A to Z, spaces and tabs at either end of a code,
// and the leading zeros of one that's otherwise just digits.
pub fn Table.open_forgiving(take bytes: List<u8>) -> Table fails Unreadable {
  var table = Table.open(bytes)
  table.spellings = table.codes.map(codes => Spellings.new(codes))
  table
}

// A file has codes if it was made from `Rows`, even from none.
pub fn Table.has_codes(self) -> Bool { @codes is not none }

// Returns none if the file has no codes.
pub fn Table.code_of(self, place: Size) -> Str? {
  require place < @place_count()
  claim (result is not none) == @has_codes()
  claim never panics
  claim terminates

  (try @codes).key_at(place)
}

// Whether some place has this code.
pub spec fn Table.knows(self, code: Str) -> Bool { @codes is some(codes) and codes.has(code) }

// The city's own spelling always finds its place. If codes are forgiven, so does one that's like
// that place's code and no other's.
pub fn Table.place_of(self, code: Str) -> Size fails UnknownCode {
  claim succeeds == @knows(code)
  claim if succeeds { result < @place_count() and @code_of(result) == code }
  claim every place in 0..@place_count() {
    (@code_of(place) == code) == (succeeds and result == place)
  }

  claim if fails UnknownCode(unknown) { unknown.code == code }
  claim never panics
  claim terminates

  @codes?.position(code) else @spellings?.place_like(code) else fail UnknownCode { code }
}

// Like `time`. If both codes are unknown, the failure names the start.
pub fn Table.time_by_code(self, start: Str, end: Str) -> u32? fails UnknownCode {
  claim succeeds == (@knows(start) and @knows(end))
  claim if succeeds { result == @time(@place_of(start), @place_of(end)) }
  claim if fails UnknownCode(unknown) {
    unknown.code == if @knows(start) { end } else { start }
  }

  claim never panics
  claim terminates

  @time(@place_of(start), @place_of(end))
}

// The code is borrowed from the table.
pub data CodedArrival { code: Str, seconds: u32 }

// Like `reachable_within`, and in the same order.
pub fn Table.reachable_by_code(self, start: Str, limit: u32) -> List<CodedArrival>
    fails UnknownCode {
  claim succeeds == @knows(start)
  claim if succeeds {
    by_number = @reachable_within(@place_of(start), limit)
    result.size == by_number.size and every i, arrival in by_number {
      result[i].code == @code_of(arrival.place) and result[i].seconds == arrival.seconds
    }
  }

  claim if fails UnknownCode(unknown) { unknown.code == start }
  claim never panics
  claim terminates

  codes = @codes else fail UnknownCode { code: start }
  @reachable_within(@place_of(start), limit).map(arrival => {
    CodedArrival { code: codes.key_at(arrival.place), seconds: arrival.seconds }
  })
}
