// Draws the counting errors in every lane. They're exactly those that miscounts.stet draws, which
// is the one to read first. A large election spends nearly all of its time here.
//
// Errors are added to unsigned totals by wrapping, since some are negative. A finished total fits.
import masks
import ./batches { Batch, Row, row_width, rows }
import ./column { Block, Column, block_size, escape }
import ./generators { Bits, Generators }
import ./miscounts { Spread }

// The quickest way to draw a kind of count's error.
// - `zero`: there isn't one.
// - `cuts`: it's -1, plus 1 for each of `low` and `high` that the bits are above.
// - `scaled`: it's the bits times a scale, rounded. `low` and `high` are on each side of that
//   scale, so where they give the same error it's the right one. Elsewhere the spread decides.
// - `spread`: it's drawn in the plain way.
type Draw = zero | cuts(low: i32, high: i32) | scaled(low: F32, high: F32) | spread

// A draw and a spread for each of a column's kinds.
pub type Draws { draws: List<Draw>, spreads: [Spread] }

// Adding up the cuts has a fixed cost, which a short column doesn't repay.
const fewest_counts_to_cut = 256

// A block of errors this large stays in `whole_float`'s range. Larger ones would often need the
// spread anyway.
const most_scaled_error = (1 << 22) / block_size - 1

// Within 2^22 of this, an F32 holds just the whole numbers, so adding to it rounds to one.
const whole_float = F32(3 << 22)

// Rounding the bits and the scale to F32s changes their product by at most half of this fraction.
const scale_margin = 1.0 / F64(1 << 22)

pub fn Draws.new(column: Column, spreads: [Spread]) -> Draws {
  may_cut = column.blocks[0].codes.size >= fewest_counts_to_cut
  draws = List.filled_by(spreads.size, kind => Draw.new(spreads[kind], may_cut))
  Draws { draws, spreads }
}

fn Draw.new(spread: Spread, may_cut: Bool) -> Draw {
  largest = largest_error(spread)
  if largest == 0 { return :zero }
  if largest > most_scaled_error { return :spread }
  if largest == 1 and may_cut {
    return :cuts(last_bits_before(spread, 1), last_bits_before(spread, 2))
  }

  // A spread is symmetric, so its error is `floor(bits * scale + 0.5)` for bits that center on
  // zero.
  scale = F64(spread.span) / F64(1 << 32) / F64(1 << Int(spread.shift))
  :scaled(F32(scale * (1.0 - scale_margin)), F32(scale * (1.0 + scale_margin)))
}

// This is also the number of the slot with no error.
fn largest_error(spread: Spread) -> u32 { (spread.span / 2 + spread.trim) >> Int(spread.shift) }

// Returns the highest centered bits that fall short of this slot.
fn last_bits_before(spread: Spread, slot: Int) -> i32 {
  point = (slot << Int(spread.shift)) - spread.trim
  i32(Int(((u64(point) << 32) - 1) / spread.span) - (1 << 31))
}

// A mark has a bit for each lane that was above a cut: a word for each row, for each of two cuts.
const mark_words = 2 * rows
const vector_words = 32

// Draws the errors of a block's first `count` precincts, and adds them to the totals. `marks` is
// scratch space.
pub fn add_errors(
  draws: Draws,
  block: Block,
  count: Size,
  edit generators: Generators,
  edit totals: Batch,
  edit marks: List<u16>,
) {
  marks.grow_to(count * mark_words + 2 * vector_words, 0)
  marked = draw_each(
    draws.draws,
    draws.spreads,
    block.codes[..count],
    block.escaped,
    edit generators,
    edit totals,
    edit marks,
  )
  if marked > 0 { add_marks(edit marks, marked, edit totals) }
}

// Returns how many marks it made. Their errors are left for `add_marks`.
//
// Its branches follow the counts. They're only predicted well if the same block is run for several
// batches in a row. `totals` is a slice so that it's left in memory, as registers are short.
simd fn draw_each(
  draws: [Draw],
  spreads: [Spread],
  codes: [u8],
  escaped: [u32],
  edit generators: Generators,
  edit totals: [Row],
  edit marks: [u16],
) -> Size {
  require codes.size <= block_size, marks.size >= codes.size * mark_words

  var now = generators.in_registers()
  var sums = Sums { scaled: [[whole_float; row_width]; rows] }
  var escapes = 0
  var at: Size = 0
  while at + 2 <= codes.size {
    first = kind_of(codes[at], draws.size, escaped, edit escapes)
    sums.add(draws[first], spreads, first, now, edit totals, edit marks)
    second = kind_of(codes[at + 1], draws.size, escaped, edit escapes)
    if draws[second] is :zero {
      // With nothing between them, the two steps share an instruction.
      now.even_step()
      now.odd_step()
    } else {
      now.even_step()
      sums.add(draws[second], spreads, second, now, edit totals, edit marks)
      now.odd_step()
    }

    at += 2
  }

  if at < codes.size {
    last = kind_of(codes[at], draws.size, escaped, edit escapes)
    sums.add(draws[last], spreads, last, now, edit totals, edit marks)
    now.lone_step()
  }

  for row in 0..rows {
    for k in 0..row_width {
      totals[row][k] = totals[row][k] +% sums.scaled[row][k].bits() -% whole_float.bits()
    }
  }

  generators.copy_from(now)
  sums.words / mark_words
}

// For most codes, one test both rules out an escape and shows that the kind exists.
inline fn kind_of(code: u8, kind_count: Size, escaped: [u32], edit escapes: Int) -> Size {
  claim result < kind_count

  if code < min(kind_count, escape) { return code }
  kind = escaped[escapes]
  escapes += 1
  if kind >= kind_count { panic("a block only has its own column's kinds") }
  kind
}

data Sums { scaled: [[F32; row_width]; rows], words: Size = 0 }

inline fn Sums.add(
  edit self,
  draw: Draw,
  spreads: [Spread],
  kind: Int,
  generators: Generators,
  edit totals: [Row],
  edit marks: [u16],
) {
  if draw is :zero { return }
  bits = generators.bits()
  if draw is :cuts(low, high) {
    // Each mask goes straight to memory, which leaves the vector units free.
    (lows, highs) = ([low; row_width], [high; row_width])
    edit mark = marks[@words..][..mark_words]
    for row in 0..rows {
      mark[row] = masks.bitmask_x16(k => bits[row][k] > lows[k])
      mark[rows + row] = masks.bitmask_x16(k => bits[row][k] > highs[k])
    }

    @words += mark_words
    return
  }

  if draw is :scaled(low, high) and @try_scaled(low, high, bits) { return }
  add_spread(spreads[kind], bits, edit totals)
}

// Returns false, and adds nothing, if some lane's bits are too near the edge of a slot.
inline fn Sums.try_scaled(edit self, low_scale: F32, high_scale: F32, bits: Bits) -> Bool {
  var low = @scaled, high = copy @scaled
  for row in 0..rows {
    for k in 0..row_width {
      low[row][k] = F32(bits[row][k]).mul_add(low_scale, low[row][k])
      high[row][k] = F32(bits[row][k]).mul_add(high_scale, high[row][k])
    }
  }

  agreeing = masks.bitmask_x16(
    k => (low[0][k] == high[0][k])
      & (low[1][k] == high[1][k])
      & (low[2][k] == high[2][k])
      & (low[3][k] == high[3][k])
  )
  if agreeing != 0xffff { return false }
  @scaled = low
  true
}

inline fn add_spread(spread: Spread, bits: Bits, edit totals: [Row]) {
  middle = largest_error(spread)
  for row in 0..rows {
    for k in 0..row_width {
      plain_bits = u32.wrap(bits[row][k]) ^ (1 << 31)
      point = u32((u64(plain_bits) * u64(spread.span)) >> 32) +% spread.trim
      totals[row][k] = totals[row][k] +% (point >> Int(spread.shift)) -% middle
    }
  }
}

// Counts each lane's bits in the first `marked` marks, a binary digit at a time. Each pass adds the
// vectors up bit by bit, which leaves a vector of digits, and half as many of carries for the next.
simd fn add_marks(edit marks: [u16], marked: Size, edit totals: Batch) {
  var sums = batches.filled(u32.wrap(-marked)), words = marked * mark_words, weight: u32 = 1
  while words > vector_words {
    pairs = words.ceil_div(2 * vector_words)
    edit padding = marks[words..][..2 * vector_words]
    for k in 0..2 * vector_words { padding[k] = 0 }
    var digits = [u16(0); vector_words]
    for pair in 0..pairs {
      var carries = [u16(0); vector_words]
      both = marks[pair * 2 * vector_words..][..2 * vector_words]
      for k in 0..vector_words {
        (first, second) = (both[k], both[vector_words + k])
        carries[k] = (first & second) | (digits[k] & (first | second))
        digits[k] ^= first ^ second
      }

      edit next = marks[pair * vector_words..][..vector_words]
      for k in 0..vector_words { next[k] = carries[k] }
    }

    words = pairs * vector_words
    edit stored = marks[words..][..vector_words]
    for k in 0..vector_words { stored[k] = digits[k] }
    add_bits(stored, weight, edit sums)
    weight *= 2
  }

  add_bits(marks[..words], weight, edit sums)
  for row in 0..rows {
    for k in 0..row_width { totals[row][k] +%= sums[row][k] }
  }
}

// Adds `weight` to a lane for each of its bits.
inline fn add_bits(words: [u16], weight: u32, edit sums: Batch) {
  var at: Size = 0
  while at + rows <= words.size {
    for row in 0..rows {
      word = u32(words[at + row])
      for k in 0..row_width {
        sums[row][k] = if word & (u32(1) << k) != 0 { sums[row][k] +% weight } else { sums[row][k] }
      }
    }

    at += rows
  }
}
