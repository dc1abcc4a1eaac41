// Questions that name places by the city's own codes.

part of hubtimes

// This code, as it was typed, finds no place. In a file without codes, that's so of every code.
pub data UnknownCode { code: Text }

UnknownCode is Shown {
  fn text(self) -> Text { "no place has the code \"{@code}\"" }
}

// Like `open`, but questions forgive the case of A to Z, spaces and tabs at either end of a code,
// and the leading zeros of one that's otherwise just digits.
pub fn Table.open_forgiving(take bytes: List<u8>) -> Table fails Unreadable {
  claim if succeeds {
    Table.open(old bytes) returns exact
      and identical(result.file, exact.file)
      and identical(result.codes, exact.codes)
      and result.forgives_codes() == exact.has_codes()
  }

  claim if fails Unreadable(reason) {
    Table.open(old bytes) fails Unreadable(same) and same == reason
  }

  claim never panics
  claim terminates

  var table = Table.open(bytes)
  table.spellings = table.codes.map(codes => Spellings.new(codes))
  table
}

// A file has codes if it was made from `Rows`, even from none.
pub fn Table.has_codes(self) -> Bool { @codes is not none }

// Returns none if the file has no codes.
pub fn Table.code_of(self, place: Size) -> Str? {
  require place < @place_count()
  claim (result is not none) == @has_codes()
  claim never panics
  claim terminates

  (try @codes).key_at(place)
}

// Whether the file has codes, and was opened with `open_forgiving`.
pub spec fn Table.forgives_codes(self) -> Bool { @spellings is not none }

// Whether some place has this code or, if codes are forgiven, just one has a code that's like it.
pub spec fn Table.knows(self, code: Str) -> Bool {
  @codes is some(codes)
    and (codes.has(code) or any place in 0..codes.size { @is_forgiven_as(code, place) })
}

// Whether codes are forgiven, and this one is like that place's code and no other's.
pub spec fn Table.is_forgiven_as(self, code: Str, place: Int) -> Bool {
  @forgives_codes() and @codes is some(codes) and spelling.is_only_like(codes, place, code)
}

// The city's own spelling always finds its place. If codes are forgiven, so does one that's like
// that place's code and no other's.
pub fn Table.place_of(self, code: Str) -> Size fails UnknownCode {
  claim succeeds == @knows(code)
  claim if succeeds { result < @place_count() }
  claim every place in 0..@place_count() {
    (@code_of(place) == code or @is_forgiven_as(code, place)) == (succeeds and result == place)
  }

  claim if fails UnknownCode(unknown) { unknown.code == code }
  claim never panics
  claim terminates

  prove if @spellings?.place_like(code) is some(place) { @is_forgiven_as(code, place) }
  @codes?.position(code) else @spellings?.place_like(code) else fail UnknownCode { code }
}

// Like `time`. If both codes are unknown, the failure names the start.
pub fn Table.time_by_code(self, start: Str, end: Str) -> u32? fails UnknownCode {
  claim succeeds == (@knows(start) and @knows(end))
  claim if succeeds { result == @time(@place_of(start), @place_of(end)) }
  claim if fails UnknownCode(unknown) {
    unknown.code == if @knows(start) { end } else { start }
  }

  claim never panics
  claim terminates

  @time(@place_of(start), @place_of(end))
}

// The code is borrowed from the table.
pub data CodedArrival { code: Str, seconds: u32 }

// Like `reachable_within`, and in the same order.
pub fn Table.reachable_by_code(self, start: Str, limit: u32) -> List<CodedArrival>
    fails UnknownCode {
  claim succeeds == @knows(start)
  claim if succeeds {
    by_number = @reachable_within(@place_of(start), limit)
    result.size == by_number.size and every i, arrival in by_number {
      result[i].code == @code_of(arrival.place) and result[i].seconds == arrival.seconds
    }
  }

  claim if fails UnknownCode(unknown) { unknown.code == start }
  claim never panics
  claim terminates

  codes = @codes else fail UnknownCode { code: start }
  @reachable_within(@place_of(start), limit).map(arrival => {
    CodedArrival { code: codes.key_at(arrival.place), seconds: arrival.seconds }
  })
}
