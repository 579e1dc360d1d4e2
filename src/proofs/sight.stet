// Why it's enough to measure from a step's nearest point: its start, its end, or the foot of the
// perpendicular.
part of sight

spec fn nearest_reaches(reach: Int, x: Int, y: Int, dx: Int, dy: Int) -> Bool {
  along = x * dx + y * dy
  length_squared = dx * dx + dy * dy
  if along <= 0 {
    square(x) + square(y) <= square(reach)
  } else if along >= length_squared {
    square(x - dx) + square(y - dy) <= square(reach)
  } else {
    square(x * dy - y * dx) <= square(reach) * length_squared
  }
}

proof fn nearest_point_decides(reach: Int, x: Int, y: Int, dx: Int, dy: Int) {
  claim nearest_reaches(reach, x, y, dx, dy) == can_reach(reach, x, y, dx, dy)

  if nearest_reaches(reach, x, y, dx, dy) { nearest_is_on_the_way(reach, x, y, dx, dy) }
  prove every way: Fraction {
    if reaches_from(way, reach, x, y, dx, dy) { nearest_reaches(reach, x, y, dx, dy) }
  } by {
    no_point_is_nearer(way, reach, x, y, dx, dy)
  }
}

proof fn nearest_is_on_the_way(reach: Int, x: Int, y: Int, dx: Int, dy: Int) {
  require nearest_reaches(reach, x, y, dx, dy)
  claim can_reach(reach, x, y, dx, dy)

  along = x * dx + y * dy
  length_squared = dx * dx + dy * dy
  if along <= 0 {
    reached_from(Fraction { part: 0, whole: 1 }, reach, x, y, dx, dy)
  } else if along >= length_squared {
    reached_from(Fraction { part: 1, whole: 1 }, reach, x, y, dx, dy)
  } else {
    across = x * dy - y * dx
    prove square(length_squared * x - along * dx) + square(length_squared * y - along * dy)
      == square(across) * length_squared
    mul_monotonic(square(across), square(reach) * length_squared, length_squared)
    reached_from(Fraction { part: along, whole: length_squared }, reach, x, y, dx, dy)
  }
}

proof fn reached_from(way: Fraction, reach: Int, x: Int, y: Int, dx: Int, dy: Int) {
  require reaches_from(way, reach, x, y, dx, dy)
  claim can_reach(reach, x, y, dx, dy)
}

// Each case writes the gap from any point as the gap from the nearest, plus something that can't be
// negative.
proof fn no_point_is_nearer(way: Fraction, reach: Int, x: Int, y: Int, dx: Int, dy: Int) {
  require reaches_from(way, reach, x, y, dx, dy)
  claim nearest_reaches(reach, x, y, dx, dy)

  (n, w) = (way.part, way.whole)
  along = x * dx + y * dy
  length_squared = dx * dx + dy * dy
  gap = square(w * x - n * dx) + square(w * y - n * dy)
  square_nonnegative(dx)  // So the step's squared length isn't negative.
  if along <= 0 {
    // The start is nearest.
    prove gap
      == (square(x) + square(y)) * square(w)
        + 2 * (w * n * -along)
        + square(n * dx)
        + square(n * dy)
    cancel_square(square(x) + square(y), square(reach), w)  // This divides out `way.whole`.
  } else if along >= length_squared {
    square_nonnegative((w - n) * dx)  // Stopping short of the end only adds to the gap.
    square_nonnegative((w - n) * dy)

    // The end is nearest.
    prove gap
      == (square(x - dx) + square(y - dy)) * square(w)
        + 2 * (w * (w - n) * (along - length_squared))
        + square((w - n) * dx)
        + square((w - n) * dy)
    cancel_square(square(x - dx) + square(y - dy), square(reach), w)
  } else {
    mul_monotonic(gap, square(w * reach), length_squared)
    square_nonnegative(w * along - n * length_squared)
    prove gap * length_squared
      == square(x * dy - y * dx) * square(w) + square(w * along - n * length_squared)
    cancel_square(square(x * dy - y * dx), square(reach) * length_squared, w)
  }
}

proof fn square_nonnegative(n: Int) { claim square(n) >= 0 }

proof fn cancel_square(a: Int, b: Int, w: Int) {
  require w > 0, a * square(w) <= b * square(w)
  claim a <= b
}
