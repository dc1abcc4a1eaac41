// Helpers for vector code.

// Joins the lanes by halves, so that the first rounds are vector instructions.
pub inline fn fold<T: Plain + Copy>(lanes: [T; 16], join: fn(T, T) -> T) -> T {
  var eight = [lanes[0]; 8], four = [lanes[0]; 4]
  for k in 0..8 { eight[k] = join(lanes[k], lanes[k + 8]) }
  for k in 0..4 { four[k] = join(eight[k], eight[k + 4]) }
  join(join(four[0], four[2]), join(four[1], four[3]))
}

// These two are one instruction each, since they needn't handle NaN as max and min do.
pub inline fn larger(a: F32, b: F32) -> F32 {
  if a > b { a } else { b }
}

pub inline fn smaller(a: F32, b: F32) -> F32 {
  if a < b { a } else { b }
}
