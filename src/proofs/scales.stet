// Why a scaled draw is the plain one wherever its two scales agree.
//
// The exact product of the bits and the scale is strictly between the two rounded products. So if
// both are nearest to one whole number, it is too, and isn't on the edge of a slot.
part of draws

spec fn exact_scale(span: u32, slot_size: u32) -> F64 { F64(span) / 4294967296.0 / F64(slot_size) }

spec fn product(bits: i32, scale: F32) -> F64 { F64(F32(bits)) * F64(scale) }

spec fn are_scales(span: u32, slot_size: u32, low: F32, high: F32) -> Bool {
  span > 0
    and slot_size > 0
    and span <= 4095 * slot_size
    and identical(low, F32(exact_scale(span, slot_size) * (1.0 - scale_margin)))
    and identical(high, F32(exact_scale(span, slot_size) * (1.0 + scale_margin)))
}

proof fn scales_are_apart(bits: i32, span: u32, slot_size: u32, low: F32, high: F32) {
  require are_scales(span, slot_size, low, high)

  spec exact = F64(bits) * exact_scale(span, slot_size)
  claim if bits > 0 {
    0.0 <= product(bits, low) <= exact * 0.99999999 and product(bits, high) >= exact * 1.00000001
  }

  claim if bits < 0 {
    0.0 >= product(bits, low) >= exact * 0.99999999 and product(bits, high) <= exact * 1.00000001
  }

  claim if bits == 0 { product(bits, low) == 0.0 }
  claim product(bits, low).abs() <= most_product and product(bits, high).abs() <= most_product
}

// Floats that are clearly apart stand for whole numbers in the same order.
proof fn compares_exactly(bits: i32, span: u32, slot_size: u32, halves: i16) {
  require span > 0, slot_size > 0

  spec exact = F64(bits) * exact_scale(span, slot_size)
  spec edge = F64(halves) * 0.5
  spec scaled_edge = halves * slot_size * (1 << 31)
  claim if bits > 0 and halves > 0 and exact * 0.99999999 >= edge { bits * span > scaled_edge }
  claim if bits > 0 and halves > 0 and exact * 1.00000001 <= edge { bits * span < scaled_edge }
  claim if bits < 0 and halves < 0 and exact * 0.99999999 <= edge { bits * span < scaled_edge }
  claim if bits < 0 and halves < 0 and exact * 1.00000001 >= edge { bits * span > scaled_edge }

  spec left = Int(bits) * span
  spec right = Int(halves) * slot_size
  if bits > 0 and halves > 0 { floats_keep_order(left, right) }

  if bits < 0 and halves < 0 { floats_keep_order(left, right) }
}

proof fn floats_keep_order(left: Int, right: Int) {
  require left.abs() < 1 << 63, right.abs() < 1 << 50
  claim if right > 0 and F64(left) >= F64(right) * 2147483648.0 * 1.000000001 {
    left > right * (1 << 31)
  }

  claim if right > 0 and F64(left) <= F64(right) * 2147483648.0 * 0.999999999 {
    left < right * (1 << 31)
  }

  claim if right < 0 and F64(left) <= F64(right) * 2147483648.0 * 1.000000001 {
    left < right * (1 << 31)
  }

  claim if right < 0 and F64(left) >= F64(right) * 2147483648.0 * 0.999999999 {
    left > right * (1 << 31)
  }
}

proof fn stays_on_side(bits: i32, span: u32, slot_size: u32, low: F32, high: F32, halves: i16) {
  require are_scales(span, slot_size, low, high), halves != 0

  spec edge = F64(halves) * 0.5
  claim if product(bits, low) >= edge and product(bits, high) >= edge {
    bits * span > halves * slot_size * (1 << 31)
  }

  claim if product(bits, low) <= edge and product(bits, high) <= edge {
    bits * span < halves * slot_size * (1 << 31)
  }

  scales_are_apart(bits, span, slot_size, low, high)
  compares_exactly(bits, span, slot_size, halves)
  cases bits > 0, bits < 0, halves > 0
}

proof fn is_nearest_error(spread: Spread, bits: i32, error: Int) {
  spec slot_size = 1 << Int(spread.shift)

  require is_symmetric(spread)
  require (2 * error - 1) * slot_size * (1 << 31)
    < bits * spread.span
    < (2 * error + 1) * slot_size * (1 << 31)

  claim error_of(spread, bits) == error

  stays_in_slots(spread, bits)
}

proof fn stays_small(whole: Int, near: F64) {
  require whole.abs() <= 1 << 32, near.abs() <= most_product
  require F64(2 * whole - 1) * 0.5 <= near <= F64(2 * whole + 1) * 0.5
  claim whole.abs() <= most_scaled_error + 3
}

proof fn scales_exactly(spread: Spread, bits: i32, sum: F32) {
  require floats_round_to_nearest(),
    is_symmetric(spread),
    largest_error(spread) <= most_scaled_error,
    has_room(sum)

  spec rounded = F32(bits).mul_add(scales(spread).0, sum)

  require rounded == F32(bits).mul_add(scales(spread).1, sum)

  claim offset(rounded) == offset(sum) + error_of(spread, bits)

  spec (low, high) = scales(spread)
  spec slot_size = u32(1 << Int(spread.shift))
  prove are_scales(spread.span, slot_size, low, high)
  scales_are_apart(bits, spread.span, slot_size, low, high)
  unfold floats_round_to_nearest()
  prove rounds_to_nearest(sum, F32(bits), low) and rounds_to_nearest(sum, F32(bits), high)
  prove identical(F32(bits).mul_add(low, sum), F32(bits).mul_add(high, sum))
  spec error = offset(F32(bits).mul_add(low, sum)) - offset(sum)
  stays_small(error, product(bits, low))
  stays_on_side(bits, spread.span, slot_size, low, high, i16(2 * error - 1))
  stays_on_side(bits, spread.span, slot_size, low, high, i16(2 * error + 1))
  is_nearest_error(spread, bits, error)
}
