import random
import ./miscounts
import ./units { Count, ErrorRate }

// Returns the first plain bits that give more than this count, or the last bits if none do.
fn first_bits_above(spread: Spread, drawn: Int) -> Int {
  var low = 0, high = Int(u32.max_value())
  while low < high {
    middle = (low + high) / 2
    if spread.draw(u32(middle)) > drawn { high = middle } else { low = middle + 1 }
  }

  low
}

// Draws one error from the given bits, in one lane. The others have bits that are far from an edge.
fn expect_plain_draw(kind: Kind, may_cut: Bool, plain_bits: u32, lane: Int) {
  a = batches.filled_by(other => if other == lane { plain_bits ^ (1 << 31) } else { 0 })
  var generators = Generators { a, even_b: a, odd_b: a, d: batches.filled(0) }
  spreads = [Spread.new(kind.count(), kind.rate())]
  var totals = batches.filled(u32(kind.count())), marks = List<u16>()
  add_errors(
    Draws { draws: [Draw.new(spreads[0], may_cut)], spreads },
    Block { codes: [0] },
    1,
    edit generators,
    edit totals,
    edit marks,
  )
  drawn = u32(spreads[0].draw(plain_bits))
  expect totals == batches.filled_by(other => if other == lane { drawn } else { u32(kind.count()) })
}

// Random bits almost never land next to the edge of a slot, where rounding could go wrong.
fn expect_plain_edge(kind: Kind, may_cut: Bool, slot: Int) {
  spread = Spread.new(kind.count(), kind.rate())
  edge = first_bits_above(
    spread,
    spread.lowest + slot % (2 * miscounts.largest_error(kind.count(), kind.rate()) + 1),
  )
  for distance in [-3000, -700, -129, -64, -1, 0, 1, 64, 128, 700, 3000] {
    if u32.of(edge + distance) is some(bits) {
      expect_plain_draw(kind, may_cut, bits, (slot + distance).floor_mod(batches.width))
    }
  }
}

test "a draw at the edge of a slot is the plain one" (count: u16, rate: ErrorRate, slot: u16) {
  expect_plain_edge(Kind.new(count, rate), each(false, true), slot)
}

test "so it is for whole and half reaches, and at the extremes of each way" {
  count: Count = each(0, 1, 37, 50, 100, 101, 150, 204_700, 204_701, 2_000_000_000)
  expect_plain_edge(Kind.new(count, each(0.0001, 1, 100)), each(false, true), each(0, 1, 2, 4093))
}

test "a block of the largest scaled errors, all one way, is added exactly" {
  kind = Kind.new(most_scaled_error, 100)
  sign = each(1, -1)
  var sums = Sums { scaled: [[whole_float; row_width]; rows] }
  bits = [[i32(sign * 2_147_400_000); row_width]; rows]
  :scaled(low, high) =
    Draw.new(Spread.new(kind.count(), kind.rate()), false) else panic("it's in range")
  for _ in 0..block_size { expect sums.try_scaled(low, high, bits) }
  expect Int(sums.scaled[0][0].bits()) - whole_float.bits() == sign * block_size * kind.count()
}

test "floats round to the nearest whole number, as the proofs suppose" (seed: Int) {
  var rng = random.new(seed)
  room = (block_size - 1) * most_scaled_error
  for _ in 0..200 {
    start = if rng.chance(0.5) { rng.between(-room, room) } else { room * rng.between(-1, 1) }
    sum = whole_float + F32(start)
    expect offset(sum) == start and has_room(sum)

    // Products that are on a half, or just beside one, are where rounding could go the wrong way.
    number = F32(rng.between(1, 1 << rng.between(1, 31)))
    half = F32(rng.between(-4097, 4097)) / 2.0
    scale = F32.from_bits((half / number).bits() ^ u32(rng.below(4)))
    expect rounds_to_nearest(sum, number, scale) and rounds_to_nearest(sum, half, 1.0)
  }
}

test "each lane's marks are counted" {
  marked = each(1, 4, 5, 8, 9, 100, block_size)
  var rng = random.new(marked), totals = batches.filled(5000)
  is_full = each(false, true)
  words = List.filled_by(marked * mark_words + 2 * vector_words, _ => {
    if is_full { u16.max_value() } else { u16.wrap(rng.next()) }
  })

  var marks = copy words
  add_marks(edit marks, marked, edit totals)
  expect totals == batches.filled_by(lane => {
    var total = 5000 - marked
    for at in lane / row_width..marked * mark_words by rows {
      total += (words[at] >> (lane % row_width)) & 1
    }

    u32(total)
  })
}
