// The counting errors, and the plain way to draw them: one trial at a time.
//
// A count's reach is the count times its error rate. Every whole error within the reach, up or
// down, is equally likely. If the reach has a fraction, the next error beyond it is that fraction
// as likely, so that small counts are neither exact nor always off by one.
import random
import ./counts { Count, Counts, ErrorRate }
import ./rules { Votes, million }

// Turns 32 random bits into what a count might have been, with one multiplication and no division.
// Picture a slot of `1 << shift` points for each possible count, from `lowest` up. A draw picks one
// of `span` points, leaving out `trim` at each end, which makes the two outer slots less likely.
pub data Spread { lowest: u32, span: u32, trim: u32, shift: Shift }
pub type Shift = u32 where it < 32

// Returns the most votes by which a count can be off, which is its reach rounded up.
pub fn largest_error(count: Count, rate: ErrorRate) -> Int {
  (count * rate.units).ceil_div(million)
}

// Returns the mean square of a count's error.
pub fn error_variance(count: Count, rate: ErrorRate) -> F64 {
  reach = F64(count * rate.units) / F64(million)
  whole = reach.floor()
  inner = whole * (whole + 1.0) * (2.0 * whole + 1.0) / 3.0
  outer = 2.0 * (reach - whole) * (whole + 1.0) * (whole + 1.0)
  (inner + outer) / (2.0 * reach + 1.0)
}

pub fn Spread.new(count: Count, rate: ErrorRate) -> Spread {
  limit = largest_error(count, rate)
  slots = u32(2 * limit + 1)
  shift = slots.leading_zeros()
  slot_size = 1 << shift
  trim = (limit * million - count * rate.units) * slot_size / million
  Spread {
    lowest: u32(count - limit),
    span: u32(slots * slot_size - 2 * trim),
    trim: u32(trim),
    shift: u32(shift),
  }
}

pub fn Spread.draw(self, bits: u32) -> Int {
  point = Int((u64(bits) * @span) >> 32) + @trim
  @lowest + (point >> Int(@shift))
}

// No draw is negative, or further from the count than its reach rounded up. So at a rate of 0,
// every draw is the count.
pub proof fn stays_within_reach(count: Count, rate: ErrorRate, bits: u32) {
  spec drawn = Spread.new(count, rate).draw(bits)
  claim drawn >= 0
  claim (drawn - count).abs() * 1_000_000 < count * rate.units + 1_000_000
}

// The state of xoshiro128+, whose steps suit 32-bit lanes.
pub data Generator { a: u32, b: u32, c: u32, d: u32 }

// A trial's errors depend only on the seed and its number, and not on its lane or its core.
pub fn Generator.new(seed: Int, trial: Int) -> Generator {
  var seeder = random.stream(seed, trial)
  first = seeder.next()
  second = seeder.next()
  Generator { a: u32.wrap(first), b: u32(first >> 32), c: u32.wrap(second), d: u32(second >> 32) }
}

pub fn Generator.next(edit self) -> u32 {
  bits = @a +% @d
  shifted = @b <<% 9
  @c ^= @a
  @d ^= @b
  @b ^= @c
  @a ^= @d
  @c ^= shifted
  @d = @d.rotate_left(11)
  bits
}

// `spreads[party]` has an item for each kind in that party's column. A trial takes a draw for each
// count, a party at a time, and even for an exact count. So changing one precinct's rate leaves the
// others' errors as they were.
pub data Miscounts { counts: read Counts, spreads: List<List<Spread>>, seed: Int }

pub fn Miscounts.new(counts: Counts, seed: Int) -> Miscounts {
  spreads =
    counts.columns.map(column => column.kinds.map(kind => Spread.new(kind.count(), kind.rate())))
  Miscounts { counts, spreads, seed }
}

// A trial's counts aren't kept. Each party's are drawn again from the generator that began them.
pub data Trial { totals: List<Votes> = [], starts: List<Generator> = [] }

pub fn Miscounts.trial(self, number: Int) -> Trial {
  var generator = Generator.new(@seed, number), trial = Trial {}
  for party in 0..@spreads.size {
    trial.starts.push(generator)
    var total = 0
    generator = @draw_column(party, generator, (_, _, drawn) => { total += drawn })
    trial.totals.push(total)
  }

  trial
}

// Passes each precinct's position, its reported count and its drawn one. Returns the generator as
// those draws leave it.
pub inline fn Miscounts.draw_column(
  self,
  party: Size,
  start: Generator,
  visit: fn(Size, Count, Int),
) -> Generator {
  var generator = start
  column = @counts.columns[party]
  spreads = @spreads[party]
  column.each((precinct, kind) => {
    visit(precinct, column.kinds[kind].count(), spreads[kind].draw(generator.next()))
  })

  generator
}

// Returns one trial's counts, as `votes[party][precinct]`.
pub fn Miscounts.votes(self, number: Int) -> List<List<Votes>> {
  var generator = Generator.new(@seed, number)
  List.filled_by(@spreads.size, party => {
    var votes = List<Votes>()
    generator = @draw_column(party, generator, (_, _, drawn) => votes.push(drawn))
    votes
  })
}
