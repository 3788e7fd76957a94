// Why each way of drawing an error gives the plain one.
part of draws

// Two numbers are the same in 32 bits.
pub spec fn wraps_to(a: Int, b: Int) -> Bool { (a - b).floor_mod(1 << 32) == 0 }

// It has as many slots on one side of its middle one as on the other.
pub spec fn is_symmetric(spread: Spread) -> Bool {
  slot_size = 1 << Int(spread.shift)
  spread.span > 0
    and spread.trim < slot_size
    and spread.span + 2 * spread.trim < 1 << 32
    and spread.span + 2 * spread.trim == (2 * largest_error(spread) + 1) * slot_size
}

// The slot that a draw picks, and its error. These take bits that center on zero.
spec fn slot_of(spread: Spread, bits: Int) -> Int {
  ((bits + (1 << 31)) * spread.span / (1 << 32) + spread.trim) / (1 << Int(spread.shift))
}

spec fn error_of(spread: Spread, bits: Int) -> Int {
  opaque

  slot_of(spread, bits) - (spread.span / 2 + spread.trim) / (1 << Int(spread.shift))
}

proof fn finds_middle(spread: Spread, count: Int, limit: Int) {
  require spread.is_centered(count, limit)
  claim largest_error(spread) == limit and is_symmetric(spread)
}

pub proof fn spreads_are_symmetric(kinds: [Kind], spreads: [Spread]) {
  require miscounts.are_spreads(kinds, spreads)
  claim every spread in spreads { is_symmetric(spread) }
}

proof fn stays_in_slots(spread: Spread, bits: i32) {
  require is_symmetric(spread)
  claim 0 <= slot_of(spread, bits) <= 2 * largest_error(spread)
  claim error_of(spread, bits) == slot_of(spread, bits) - largest_error(spread)
}

spec fn Draw.is_for(self, spread: Spread) -> Bool {
  is_symmetric(spread) and match self {
    :zero => every bits: i32 { error_of(spread, bits) == 0 }
    :cuts(low, high) => every bits: i32 {
      error_of(spread, bits) == Int(bits > low) + Int(bits > high) - 1
    }
    :scaled(low, high) =>
      largest_error(spread) <= most_scaled_error and identical((low, high), scales(spread))
    :spread => true
  }
}

spec fn are_draws(draws: [Draw], spreads: [Spread]) -> Bool {
  draws.size == spreads.size and every kind, draw in draws { draw.is_for(spreads[kind]) }
}

// The sum of the errors in a block's first `count` precincts.
pub spec fn block_errors(spreads: [Spread], block: Block, start: Generator, count: Int) -> Int {
  if count <= 0 or count > block.codes.size { return 0 }
  spread = spreads.get(block.numbers()[count - 1]) else return 0
  block_errors(spreads, block, start, count - 1)
    + error_of(spread, start.after(count - 1).bits() - (1 << 31))
}

// Given its kind's spread, `error_of` is the plain code's error.
proof fn is_plain_error(kind: Kind, bits: u32) {
  claim error_of(Spread.new(kind.count(), kind.rate()), bits - (1 << 31))
    == miscounts.drawn_count(kind, bits) - kind.count()

  spec spread = Spread.new(kind.count(), kind.rate())
  finds_middle(spread, kind.count(), miscounts.largest_error(kind.count(), kind.rate()))
}

// So a block's errors carry on the sum of its column's.
pub proof fn are_plain_errors(
  column: Column,
  spreads: [Spread],
  index: Int,
  start: Generator,
  count: Int,
) {
  require miscounts.are_spreads(column.kinds, spreads), 0 <= index < column.blocks.size
  require 0 <= count <= column.blocks[index].codes.size

  spec first = index * block_size
  claim errors_in(column.entries(), start, first + count)
    == errors_in(column.entries(), start, first)
      + block_errors(spreads, column.blocks[index], start.after(first), count)

  decreases count

  if count > 0 {
    spec precinct = index * block_size + count - 1
    are_plain_errors(column, spreads, index, start, count - 1)
    miscounts.steps_add_up(start, index * block_size, count - 1)
    is_plain_error(column.entries()[precinct], start.after(precinct).bits())
  }
}

proof fn finds_kind(block: Block, kind_count: Int, at: Int) {
  require block.is_whole(kind_count), 0 <= at < block.codes.size

  spec code = block.codes[at]
  spec escapes = block.escapes_before(at)
  claim if code < min(kind_count, escape) {
    block.numbers()[at] == code and block.escapes_before(at + 1) == escapes
  } else {
    block.numbers()[at] == (block.escaped.get(escapes) else 0)
      and block.escapes_before(at + 1) == escapes + 1
  }
}

// The three places where a lane's errors are kept while a block is drawn.
spec data Progress { sums: Sums, totals: [Row], marks: [u16] }

spec fn Progress.is_whole(self) -> Bool {
  @totals.size == rows and @sums.words <= @marks.size and @sums.words % mark_words == 0
}

spec fn Progress.total(self, row: Int, k: Int) -> Int {
  require @is_whole(), 0 <= row < rows, 0 <= k < row_width

  @totals[row][k]
    + offset(@sums.scaled[row][k])
    + ones(@marks[..@sums.words], row, k)
    - @sums.words / mark_words
}

spec fn adds_error(error: Int, before: Progress, after: Progress, row: Int, k: Int) -> Bool {
  require before.is_whole(), after.is_whole(), 0 <= row < rows, 0 <= k < row_width

  wraps_to(after.total(row, k), before.total(row, k) + error)
    and (offset(after.sums.scaled[row][k]) - offset(before.sums.scaled[row][k])).abs()
      <= most_scaled_error
}

// Each lane has gained the error that its generator's bits give.
spec fn has_added(
  spread: Spread,
  generators: Generators,
  before: Progress,
  after: Progress,
) -> Bool {
  opaque

  before.is_whole()
    and after.is_whole()
    and after.sums.words <= before.sums.words + mark_words
    and every row in 0..rows {
      every k in 0..row_width {
        if floats_round_to_nearest() and has_room(before.sums.scaled[row][k]) {
          adds_error(
            error_of(spread, generators.plain(row, k).bits() - (1 << 31)),
            before,
            after,
            row,
            k,
          )
        }
      }
    }
}

spec fn are_bits(bits: Bits, generators: Generators) -> Bool {
  every row in 0..rows {
    every k in 0..row_width { bits[row][k] + (1 << 31) == generators.plain(row, k).bits() }
  }
}

proof fn adds_zero(spread: Spread, generators: Generators, progress: Progress) {
  require Draw.zero.is_for(spread), progress.is_whole()
  claim has_added(spread, generators, progress, progress)
}

spec fn is_mark(mark: [u16], low: i32, high: i32, bits: Bits) -> Bool {
  mark.size == mark_words and every row in 0..rows {
    every k in 0..row_width {
      has_bit(mark[row], k) == (bits[row][k] > low)
        and has_bit(mark[rows + row], k) == (bits[row][k] > high)
    }
  }
}

proof fn adds_cuts(
  spread: Spread,
  low: i32,
  high: i32,
  generators: Generators,
  bits: Bits,
  before: Progress,
  after: Progress,
) {
  spec words = before.sums.words

  require Draw.cuts(low, high).is_for(spread),
    are_bits(bits, generators),
    before.is_whole(),
    after.is_whole()
  require after.totals == before.totals,
    identical(after.sums.scaled, before.sums.scaled),
    after.sums.words == words + mark_words
  require after.marks[..words] == before.marks[..words],
    is_mark(after.marks[words..][..mark_words], low, high, bits)

  claim has_added(spread, generators, before, after)

  prove every row in 0..rows {
    every k in 0..row_width {
      adds_error(error_of(spread, bits[row][k]), before, after, row, k)
    }
  }
}

spec fn Sums.has_scaled(self, before: Sums, low: F32, high: F32, bits: Bits) -> Bool {
  @words == before.words and every row in 0..rows {
    every k in 0..row_width {
      identical(@scaled[row][k], F32(bits[row][k]).mul_add(low, before.scaled[row][k]))
        and @scaled[row][k] == F32(bits[row][k]).mul_add(high, before.scaled[row][k])
    }
  }
}

proof fn adds_scaled(
  spread: Spread,
  low: F32,
  high: F32,
  generators: Generators,
  bits: Bits,
  before: Progress,
  after: Progress,
) {
  require Draw.scaled(low, high).is_for(spread), are_bits(bits, generators), before.is_whole()
  require after.totals == before.totals,
    after.marks == before.marks,
    after.sums.has_scaled(before.sums, low, high, bits)
  claim has_added(spread, generators, before, after)

  prove every row in 0..rows {
    every k in 0..row_width {
      if floats_round_to_nearest() and has_room(before.sums.scaled[row][k]) {
        adds_error(error_of(spread, bits[row][k]), before, after, row, k)
      }
    }
  } by {
    scales_exactly(spread, bits[row][k], before.sums.scaled[row][k])
    stays_in_slots(spread, bits[row][k])
  }
}

// A block to draw, and the generators and totals at its start.
spec data Job { spreads: [Spread], block: Block, generators: Generators, totals: [Row] }

spec fn Job.has_drawn(self, count: Int, now: Progress) -> Bool {
  opaque

  claim if result { now.is_whole() }

  now.is_whole()
    and @totals.size == rows
    and now.sums.words <= count * mark_words
    and every row in 0..rows {
      every k in 0..row_width {
        if floats_round_to_nearest() {
          offset(now.sums.scaled[row][k]).abs() <= count * most_scaled_error
            and wraps_to(
              now.total(row, k),
              @totals[row][k] + block_errors(@spreads, @block, @generators.plain(row, k), count),
            )
        }
      }
    }
}

proof fn draws_none(job: Job, now: Progress) {
  require now.totals == job.totals, job.totals.size == rows, now.sums.words == 0
  require identical(now.sums.scaled, [[whole_float; row_width]; rows])
  claim job.has_drawn(0, now)
}

proof fn draws_one(job: Job, at: Int, generators: Generators, before: Progress, after: Progress) {
  require job.block.is_whole(job.spreads.size),
    0 <= at < job.block.codes.size,
    job.has_drawn(at, before)
  require has_added(job.spreads[job.block.numbers()[at]], generators, before, after)
  require every row in 0..rows {
    every k in 0..row_width {
      generators.plain(row, k).bits() == job.generators.plain(row, k).after(at).bits()
    }
  }

  claim job.has_drawn(at + 1, after)
}
