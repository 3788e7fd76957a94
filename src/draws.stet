// Draws the counting errors in every lane. They're exactly those that miscounts.stet draws, which
// is the one to read first. A large election spends nearly all of its time here.
//
// Errors are added to unsigned totals by wrapping, since some are negative. A finished total fits.
part proofs/draws, proofs/marks, proofs/scales

import masks
import ./batches { Batch, Row, row_width, rows }
import ./column { Block, Column, Kind, block_size, escape }
import ./generators { Bits, Generators }
import ./miscounts { Generator, Spread, errors_in }

// The quickest way to draw a kind of count's error.
// - `zero`: there isn't one.
// - `cuts`: it's -1, plus 1 for each of `low` and `high` that the bits are above.
// - `scaled`: it's the bits times a scale, rounded. `low` and `high` are on each side of that
//   scale, so where they give the same error it's the right one. Elsewhere the spread decides.
// - `spread`: it's drawn in the plain way.
type Draw = zero | cuts(low: i32, high: i32) | scaled(low: F32, high: F32) | spread

// A draw and a spread for each of a column's kinds.
pub type Draws { draws: List<Draw>, pub readonly spreads: [Spread] }
  claim are_draws(@draws, @spreads)

// Adding up the cuts has a fixed cost, which a short column doesn't repay.
const fewest_counts_to_cut = 256

// A block of errors this large stays in `whole_float`'s range. Larger ones would often need the
// spread anyway.
const most_scaled_error = (1 << 22) / block_size - 1

// Within 2^22 of this, an F32 holds just the whole numbers, so adding to it rounds to one.
const whole_float = F32(3 << 22)

// Rounding the bits and the scale to F32s changes their product by at most half of this fraction.
const scale_margin = 1.0 / F64(1 << 22)

// Bits times a scale come to at most half a vote past `most_scaled_error`, and `scale_margin` adds
// a trace to that. This is safely above both, so the proofs suppose nothing about a larger product.
const most_product = F64(most_scaled_error + 2)

// How far a sum is above `whole_float`, in floats.
fn offset(sum: F32) -> Int { Int(sum.bits()) - whole_float.bits() }

fn has_room(sum: F32) -> Bool { offset(sum).abs() <= (block_size - 1) * most_scaled_error }

// Near `whole_float`, adding a product moves a sum by the nearest whole number to that product.
fn rounds_to_nearest(sum: F32, number: F32, scale: F32) -> Bool {
  product = F64(number) * F64(scale)
  if not (has_room(sum) and product.abs() <= most_product) { return true }
  rounded = number.mul_add(scale, sum)
  added = offset(rounded) - offset(sum)
  rounded > 0.0 and F64(2 * added - 1) * 0.5 <= product <= F64(2 * added + 1) * 0.5
}

// IEEE 754 promises this, but the prover doesn't know which float has which bits. So it's tested,
// and is the condition of each claim about the lanes' draws.
pub spec fn floats_round_to_nearest() -> Bool {
  opaque

  every sum: F32 {
    every number: F32 {
      every scale: F32 { rounds_to_nearest(sum, number, scale) }
    }
  }
}

pub fn Draws.new(column: Column, spreads: [Spread]) -> Draws {
  proved require every spread in spreads { is_symmetric(spread) }
  claim result.spreads == spreads

  may_cut = column.blocks[0].codes.size >= fewest_counts_to_cut
  draws = List.filled_by(spreads.size, kind => Draw.new(spreads[kind], may_cut))
  Draws { draws, spreads }
}

fn Draw.new(spread: Spread, may_cut: Bool) -> Draw {
  proved require is_symmetric(spread)
  claim result.is_for(spread)

  largest = largest_error(spread)
  prove every bits: i32 { error_of(spread, bits).abs() <= largest }

  if largest == 0 { return :zero }
  if largest > most_scaled_error { return :spread }
  if largest == 1 and may_cut {
    return :cuts(last_bits_before(spread, 1), last_bits_before(spread, 2))
  }

  (low, high) = scales(spread)
  :scaled(low, high)
}

// A spread is symmetric, so its error is `floor(bits * scale + 0.5)` for bits that center on zero.
// Returns a float on each side of that scale.
fn scales(spread: Spread) -> (F32, F32) {
  scale = F64(spread.span) / F64(1 << 32) / F64(1 << Int(spread.shift))
  (F32(scale * (1.0 - scale_margin)), F32(scale * (1.0 + scale_margin)))
}

// This is also the number of the slot with no error.
fn largest_error(spread: Spread) -> u32 { (spread.span / 2 + spread.trim) >> Int(spread.shift) }

// Returns the highest centered bits that fall short of this slot.
fn last_bits_before(spread: Spread, slot: Int) -> i32 {
  proved require is_symmetric(spread), 1 <= slot <= 2 * largest_error(spread)
  claim every bits: i32 { (bits > result) == (slot_of(spread, bits) >= slot) }

  point = (slot << Int(spread.shift)) - spread.trim
  last = Int(((u64(point) << 32) - 1) / spread.span) - (1 << 31)

  i32(last)
}

// A mark has a bit for each lane that was above a cut: a word for each row, for each of two cuts.
const mark_words = 2 * rows
const vector_words = 32

// Draws the errors of a block's first `count` precincts, and adds them to the totals. `marks` is
// scratch space.
pub fn add_errors(
  draws: Draws,
  block: Block,
  count: Size,
  edit generators: Generators,
  edit totals: Batch,
  edit marks: List<u16>,
) {
  proved require block.is_whole(draws.spreads.size), count <= block.codes.size
  claim generators.is_after(old generators, count)
  claim if floats_round_to_nearest() {
    every row in 0..rows {
      every k in 0..row_width {
        wraps_to(
          totals[row][k],
          (old totals)[row][k]
            + block_errors(draws.spreads, block, (old generators).plain(row, k), count),
        )
      }
    }
  }

  marks.grow_to(count * mark_words + 2 * vector_words, 0)
  marked = draw_each(
    draws.draws,
    draws.spreads,
    block.codes[..count],
    block.escaped,
    edit generators,
    edit totals,
    edit marks,
    proof_only(block),
  )
  if marked > 0 { add_marks(edit marks, marked, edit totals) }
}

// Returns how many marks it made. Their errors are left for `add_marks`.
//
// Its branches follow the counts. They're only predicted well if the same block is run for several
// batches in a row. `totals` is a slice so that it's left in memory, as registers are short.
simd fn draw_each(
  draws: [Draw],
  spreads: [Spread],
  codes: [u8],
  escaped: [u32],
  edit generators: Generators,
  edit totals: [Row],
  edit marks: [u16],
  block: ProofOnly<Block>,
) -> Size {
  require codes.size <= block_size, marks.size >= codes.size * mark_words
  proved require are_draws(draws, spreads), block.is_whole(draws.size), totals.size == rows
  proved require codes.is_prefix_of(block.codes), escaped == block.escaped
  claim result <= codes.size and generators.is_after(old generators, codes.size)
  claim if floats_round_to_nearest() {
    every row in 0..rows {
      every k in 0..row_width {
        wraps_to(
          totals[row][k] + ones(marks[..result * mark_words], row, k) - result,
          (old totals)[row][k]
            + block_errors(spreads, block, (old generators).plain(row, k), codes.size),
        )
      }
    }
  }

  var now = generators.in_registers()
  var sums = Sums { scaled: [[whole_float; row_width]; rows] }
  var escapes = 0
  var at: Size = 0
  spec job = Job { spreads, block, generators, totals }
  proof draws_none(job, Progress { sums, totals, marks })
  while at + 2 <= codes.size {
    invariant at <= codes.size
      and escapes == block.escapes_before(at)
      and now.is_after(generators, at)
    invariant job.has_drawn(at, Progress { sums, totals, marks })

    spec before = Progress { sums, totals, marks }
    first = kind_of(codes[at], draws.size, escaped, edit escapes)
    proof finds_kind(block, draws.size, at)
    sums.add(draws[first], spreads, first, now, edit totals, edit marks)
    spec between = Progress { sums, totals, marks }
    proof draws_one(job, at, now, before, between)
    second = kind_of(codes[at + 1], draws.size, escaped, edit escapes)
    proof finds_kind(block, draws.size, at + 1)
    if draws[second] is :zero {
      // With nothing between them, the two steps share an instruction.
      now.even_step()
      proof adds_zero(spreads[second], now, between)
      proof draws_one(job, at + 1, now, between, between)
      now.odd_step()
    } else {
      now.even_step()
      sums.add(draws[second], spreads, second, now, edit totals, edit marks)
      proof draws_one(job, at + 1, now, between, Progress { sums, totals, marks })
      now.odd_step()
    }

    at += 2
  }

  if at < codes.size {
    spec before = Progress { sums, totals, marks }
    last = kind_of(codes[at], draws.size, escaped, edit escapes)
    proof finds_kind(block, draws.size, at)
    sums.add(draws[last], spreads, last, now, edit totals, edit marks)
    proof draws_one(job, at, now, before, Progress { sums, totals, marks })
    now.lone_step()
  }

  proof unfold job.has_drawn(codes.size, Progress { sums, totals, marks })
  sums.add_scaled_to(edit totals)
  generators.copy_from(now)
  sums.words / mark_words
}

// For most codes, one test both rules out an escape and shows that the kind exists.
inline fn kind_of(code: u8, kind_count: Size, escaped: [u32], edit escapes: Int) -> Size {
  claim result < kind_count
  claim if code < min(kind_count, escape) {
    result == code and escapes == old escapes
  } else {
    result == escaped[old escapes] and escapes == old escapes + 1
  }

  if code < min(kind_count, escape) { return code }
  kind = escaped[escapes]
  escapes += 1
  if kind >= kind_count { panic("a block only has its own column's kinds") }
  kind
}

data Sums { scaled: [[F32; row_width]; rows], words: Size = 0 }

inline fn Sums.add(
  edit self,
  draw: Draw,
  spreads: [Spread],
  kind: Int,
  generators: Generators,
  edit totals: [Row],
  edit marks: [u16],
) {
  proved require 0 <= kind < spreads.size, draw.is_for(spreads[kind]), totals.size == rows
  proved require @words % mark_words == 0, @words <= marks.size
  claim has_added(
    spreads[kind],
    generators,
    Progress { sums: old self, totals: old totals, marks: old marks },
    Progress { sums: self, totals, marks },
  )

  spec before = Progress { sums: self, totals, marks }
  if draw is :zero { return }

  bits = generators.bits()
  if draw is :cuts(low, high) {
    mark_cuts(low, high, bits, edit marks[@words..][..mark_words])
    @words += mark_words
    proof adds_cuts(spreads[kind], low, high, generators, bits, before, Progress {
      sums: self,
      totals,
      marks,
    })

    return
  }

  if draw is :scaled(low, high) and @try_scaled(low, high, bits) {
    proof adds_scaled(spreads[kind], low, high, generators, bits, before, Progress {
      sums: self,
      totals,
      marks,
    })

    return
  }

  add_spread(spreads[kind], bits, edit totals)
}

// Each mask goes straight to memory, which leaves the vector units free.
inline fn mark_cuts(low: i32, high: i32, bits: Bits, edit mark: [u16]) {
  require mark.size == mark_words
  claim is_mark(mark, low, high, bits)

  (lows, highs) = ([low; row_width], [high; row_width])
  for row in 0..rows {
    mark[row] = masks.bitmask_x16(k => bits[row][k] > lows[k])
    mark[rows + row] = masks.bitmask_x16(k => bits[row][k] > highs[k])
  }
}

// Returns false, and adds nothing, if some lane's bits are too near the edge of a slot.
inline fn Sums.try_scaled(edit self, low_scale: F32, high_scale: F32, bits: Bits) -> Bool {
  claim if result {
    @has_scaled(old self, low_scale, high_scale, bits)
  } else {
    identical(self, old self)
  }

  var low = @scaled, high = copy @scaled
  for row in 0..rows {
    for k in 0..row_width {
      low[row][k] = F32(bits[row][k]).mul_add(low_scale, low[row][k])
      high[row][k] = F32(bits[row][k]).mul_add(high_scale, high[row][k])
    }
  }

  agreeing = masks.bitmask_x16(
    k => (low[0][k] == high[0][k])
      & (low[1][k] == high[1][k])
      & (low[2][k] == high[2][k])
      & (low[3][k] == high[3][k])
  )
  if agreeing != 0xffff { return false }
  @scaled = low
  true
}

inline fn Sums.add_scaled_to(self, edit totals: [Row]) {
  proved require totals.size == rows
  claim every row in 0..rows {
    every k in 0..row_width {
      wraps_to(totals[row][k], (old totals)[row][k] + offset(@scaled[row][k]))
    }
  }

  for row in 0..rows {
    for k in 0..row_width {
      totals[row][k] = totals[row][k] +% @scaled[row][k].bits() -% whole_float.bits()
    }
  }
}

inline fn add_spread(spread: Spread, bits: Bits, edit totals: [Row]) {
  proved require is_symmetric(spread), totals.size == rows
  claim every row in 0..rows {
    every k in 0..row_width {
      wraps_to(totals[row][k], (old totals)[row][k] + error_of(spread, bits[row][k]))
    }
  }

  middle = largest_error(spread)
  for row in 0..rows {
    for k in 0..row_width {
      totals[row][k] = totals[row][k] +% draw_slot(spread, bits[row][k]) -% middle
    }
  }
}

inline fn draw_slot(spread: Spread, bits: i32) -> u32 {
  proved require is_symmetric(spread)
  claim result == slot_of(spread, bits)

  plain_bits = u32.wrap(bits) ^ (1 << 31)
  prove plain_bits == bits + (1 << 31)
  point = u32((u64(plain_bits) * u64(spread.span)) >> 32) +% spread.trim
  point >> Int(spread.shift)
}

// Counts each lane's bits in the first `marked` marks, a binary digit at a time. Each pass adds the
// vectors up bit by bit, which leaves a vector of digits, and half as many of carries for the next.
simd fn add_marks(edit marks: [u16], marked: Size, edit totals: Batch) {
  proved require marked * mark_words <= marks.size
  spec counted = (old marks)[..marked * mark_words]
  claim every row in 0..rows {
    every k in 0..row_width {
      wraps_to(totals[row][k], (old totals)[row][k] + ones(counted, row, k) - marked)
    }
  }

  var sums = batches.filled(u32.wrap(-marked)), words = marked * mark_words, weight: u32 = 1
  while words > vector_words {
    invariant every row in 0..rows {
      every k in 0..row_width {
        wraps_to(
          sums[row][k] + weight * ones(marks[..words], row, k),
          ones((old marks)[..marked * mark_words], row, k) - marked,
        )
      }
    }

    spec (before, earlier) = (marks[..words], sums)
    pairs = words.ceil_div(2 * vector_words)
    pad(words, edit marks)
    prove every row in 0..rows {
      every k in 0..row_width {
        ones(marks[..pairs * 2 * vector_words], row, k) == ones(before, row, k)
      }
    } by {
      pads_with_zeros(marks[..pairs * 2 * vector_words], words, row, k)
    }

    digits = add_pairs(pairs, edit marks)
    words = pairs * vector_words
    spec carried = marks[..words]
    edit stored = marks[words..][..vector_words]
    for k in 0..vector_words { stored[k] = digits[k] }
    add_bits(stored, weight, edit sums)
    prove marks[..words] == carried

    weight *= 2
  }

  add_bits(marks[..words], weight, edit sums)
  add_sums(sums, edit totals)
}

inline fn add_sums(sums: Batch, edit totals: Batch) {
  claim every row in 0..rows {
    every k in 0..row_width {
      wraps_to(totals[row][k], (old totals)[row][k] + sums[row][k])
    }
  }

  for row in 0..rows {
    for k in 0..row_width { totals[row][k] +%= sums[row][k] }
  }
}

// Clears two vectors' worth of words, after the first `words`.
inline fn pad(words: Int, edit marks: [u16]) {
  claim 0 <= words <= marks.size - 2 * vector_words and marks[..words] == (old marks)[..words]
  claim every at in words..words + 2 * vector_words { marks[at] == 0 }

  edit padding = marks[words..][..2 * vector_words]
  for k in 0..2 * vector_words { padding[k] = 0 }
}

type Vector = [u16; vector_words]

// Adds up this many pairs of vectors. Returns the digits, and leaves a vector of carries for each.
inline fn add_pairs(pairs: Int, edit marks: [u16]) -> Vector {
  proved require 0 <= pairs * 2 * vector_words <= marks.size
  claim has_carried(old marks, marks, result, pairs)

  var digits = [u16(0); vector_words]

  for pair in 0..pairs {
    invariant has_carried(old marks, marks, digits, pair)
    invariant marks[pair * 2 * vector_words..] == (old marks)[pair * 2 * vector_words..]

    spec (before, earlier) = (marks, digits)
    carries = add_pair(marks[pair * 2 * vector_words..][..2 * vector_words], edit digits)
    edit next = marks[pair * vector_words..][..vector_words]
    for k in 0..vector_words { next[k] = carries[k] }
    proof carries_pair(old marks, before, marks, earlier, digits, carries, pair)
  }

  digits
}

// Adds two vectors to the digits, and returns the carries.
inline fn add_pair(both: [u16], edit digits: Vector) -> Vector {
  require both.size == 2 * vector_words
  claim every at in 0..vector_words {
    is_full_sum(both[at], both[vector_words + at], (old digits)[at], digits[at], result[at])
  }

  var carries = [u16(0); vector_words]
  for k in 0..vector_words {
    (first, second) = (both[k], both[vector_words + k])
    carries[k] = (first & second) | (digits[k] & (first | second))
    digits[k] ^= first ^ second
  }

  carries
}

// Adds `weight` to a lane for each of its bits.
inline fn add_bits(words: [u16], weight: u32, edit sums: Batch) {
  proved require words.size % rows == 0
  claim every row in 0..rows {
    every k in 0..row_width {
      wraps_to(sums[row][k], (old sums)[row][k] + weight * ones(words, row, k))
    }
  }

  var at: Size = 0
  while at + rows <= words.size {
    invariant at <= words.size and at % rows == 0
    invariant every row in 0..rows {
      every k in 0..row_width {
        wraps_to(sums[row][k], (old sums)[row][k] + weight * ones(words[..at], row, k))
      }
    }

    spec before = sums
    add_row_bits(words[at..][..rows], weight, edit sums)

    at += rows
  }
}

// Takes a word for each row.
inline fn add_row_bits(words: [u16], weight: u32, edit sums: Batch) {
  require words.size == rows
  claim every row in 0..rows {
    every k in 0..row_width {
      sums[row][k]
        == if has_bit(words[row], k) { (old sums)[row][k] +% weight } else { (old sums)[row][k] }
    }
  }

  for row in 0..rows {
    word = u32(words[row])
    for k in 0..row_width {
      sums[row][k] = if word & (u32(1) << k) != 0 { sums[row][k] +% weight } else { sums[row][k] }
    }
  }
}
