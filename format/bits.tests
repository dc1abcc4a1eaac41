data Field { seed: u64, width: Width }

fn Field.value(self) -> Int { Int(@seed % (u64(1) << @width)) }

fn written(fields: [Field]) -> Writer {
  var writer = Writer.new()
  for field in fields { writer.put(field.value(), field.width) }
  writer
}

test "fields are packed lowest bit first" {
  var writer = Writer.new()
  writer.put(0b110, 3)
  writer.put(0, 0)
  writer.put(0b100001, 6)
  expect writer.size() == 9
  expect writer.finish() == [0b00001_110, 0b1]
}

test "fields read back as they were written" (fields: List<Field>) {
  bytes = written(fields).finish() + List.filled(padding, u8(255))
  var at = 0
  for field in fields {
    expect read(bytes, at, field.width) == field.value()
    at += field.width
  }
}

test "appending is the same as writing on" (first: List<Field>, second: List<Field>) {
  var joined = written(first)
  joined.append(written(second))
  expect joined.finish() == written(first + second).finish()
}

test width_for {
  0   => 0
  1   => 1
  255 => 8
  256 => 9
}
