// The counting errors, and the plain way to draw them: one trial at a time.
//
// A count's reach is the count times its error rate. Every whole error within the reach, up or
// down, is equally likely. If the reach has a fraction, the next error beyond it is that fraction
// as likely, so that small counts are neither exact nor always off by one.
import random
import ./column { Kind }
import ./counts { Counts }
import ./units { Count, ErrorRate, Votes, max_reported_votes, million }

// Turns 32 random bits into what a count might have been, with one multiplication and no division.
// Picture a slot of `1 << shift` points for each possible count, from `lowest` up. A draw picks one
// of `span` points, leaving out `trim` at each end, which makes the two outer slots less likely.
pub data Spread { lowest: u32, span: u32, trim: u32, shift: Shift }
pub type Shift = u32 where it < 32

// Returns a count's limit: the most votes by which it can be off, which is its reach rounded up.
pub fn largest_error(count: Count, rate: ErrorRate) -> Int {
  (count * rate.units).ceil_div(million)
}

// Returns the mean square of a count's error.
pub fn error_variance(count: Count, rate: ErrorRate) -> F64 {
  reach = F64(count * rate.units) / F64(million)
  whole = reach.floor()
  inner = whole * (whole + 1.0) * (2.0 * whole + 1.0) / 3.0
  outer = 2.0 * (reach - whole) * (whole + 1.0) * (whole + 1.0)
  (inner + outer) / (2.0 * reach + 1.0)
}

pub fn Spread.new(count: Count, rate: ErrorRate) -> Spread {
  claim never panics
  claim result.is_centered(count, largest_error(count, rate))

  limit = largest_error(count, rate)
  slots = u32(2 * limit + 1)
  shift = slots.leading_zeros()
  slot_size = 1 << shift
  trim = (limit * million - count * rate.units) * slot_size / million
  prove 1 << 31 <= slots * slot_size < 1 << 32
  Spread {
    lowest: u32(count - limit),
    span: u32(slots * slot_size - 2 * trim),
    trim: u32(trim),
    shift: u32(shift),
  }
}

// It has `limit` slots on each side of the count's own.
pub spec fn Spread.is_centered(self, count: Int, limit: Int) -> Bool {
  slot_size = 1 << Int(@shift)
  @lowest == count - limit
    and 0 <= limit <= count
    and @trim < slot_size
    and @span + 2 * @trim == (2 * limit + 1) * slot_size
    and @span + 2 * @trim < 1 << 32
    and @span > 0
}

pub fn Spread.draw(self, bits: u32) -> Int {
  point = Int((u64(bits) * @span) >> 32) + @trim
  @lowest + (point >> Int(@shift))
}

// No draw is negative, or further from the count than its reach rounded up. So at a rate of 0,
// every draw is the count.
pub proof fn stays_within_reach(count: Count, rate: ErrorRate, bits: u32) {
  spec drawn = Spread.new(count, rate).draw(bits)
  claim drawn >= 0
  claim (drawn - count).abs() * 1_000_000 < count * rate.units + 1_000_000
}

// What a count becomes, given its 32 random bits.
pub spec fn drawn_count(kind: Kind, bits: u32) -> Int {
  opaque

  claim 0 <= result and (result - kind.count()).abs() <= largest_error(kind.count(), kind.rate())

  stays_within_reach(kind.count(), kind.rate(), bits)
  Spread.new(kind.count(), kind.rate()).draw(bits)
}

// The state of xoshiro128+, whose steps suit 32-bit lanes.
pub data Generator { a: u32, b: u32, c: u32, d: u32 }

// A trial's errors depend only on the seed and its number, and not on its lane or its core.
pub fn Generator.new(seed: Int, trial: Int) -> Generator {
  var seeder = random.stream(seed, trial)
  first = seeder.next()
  second = seeder.next()
  Generator { a: u32.wrap(first), b: u32(first >> 32), c: u32.wrap(second), d: u32(second >> 32) }
}

pub fn Generator.next(edit self) -> u32 {
  bits = @a +% @d
  shifted = @b <<% 9
  @c ^= @a
  @d ^= @b
  @b ^= @c
  @a ^= @d
  @c ^= shifted
  @d = @d.rotate_left(11)
  bits
}

pub spec fn Generator.stepped(self) -> Generator {
  var generator = self
  _ = generator.next()
  generator
}

// The generator after some draws.
pub spec fn Generator.after(self, draws: Int) -> Generator {
  if draws <= 0 { self } else { @after(draws - 1).stepped() }
}

pub proof fn steps_add_up(generator: Generator, first: Int, second: Int) {
  require first >= 0, second >= 0
  claim generator.after(first).after(second) == generator.after(first + second)
}

// The bits of its next draw.
pub spec fn Generator.bits(self) -> u32 { @a +% @d }

// The sum of the errors in a column's first `precincts`, which take their draws from `start` on.
pub spec fn errors_in(entries: [Kind], start: Generator, precincts: Int) -> Int {
  if precincts <= 0 or precincts > entries.size { return 0 }
  kind = entries[precincts - 1]
  errors_in(entries, start, precincts - 1)
    + drawn_count(kind, start.after(precincts - 1).bits())
    - kind.count()
}

// Where a party's draws begin, in a trial that begins at `start`.
pub spec fn party_start(counts: Counts, start: Generator, party: Int) -> Generator {
  start.after(party * counts.names.size)
}

// A party's total in that trial, if only its first `precincts` have their errors.
pub spec fn partial_total(counts: Counts, start: Generator, party: Int, precincts: Int) -> Int {
  require 0 <= party < counts.columns.size

  column = counts.columns[party]
  column.total + errors_in(column.entries(), party_start(counts, start, party), precincts)
}

// Each party's total in that trial, with every error. The claims about a trial are about these.
pub spec fn trial_totals(counts: Counts, start: Generator) -> [Votes] {
  opaque

  claim result.size == counts.columns.size
  claim every party in 0..result.size {
    result[party] == partial_total(counts, start, party, counts.names.size)
  }

  prove every party in 0..counts.columns.size {
    0 <= partial_total(counts, start, party, counts.names.size) <= 2 * max_reported_votes
  } by {
    partial_total_fits(counts, start, party, counts.names.size)
  }

  range_list(0, counts.columns.size)
    .map(party => Votes(partial_total(counts, start, party, counts.names.size)))
}

// The most that the errors in a column's first `precincts` can add up to, up or down.
pub spec fn largest_errors(entries: [Kind], precincts: Int) -> Int {
  if precincts <= 0 or precincts > entries.size { return 0 }
  kind = entries[precincts - 1]
  largest_errors(entries, precincts - 1) + largest_error(kind.count(), kind.rate())
}

pub proof fn errors_are_bounded(entries: [Kind], start: Generator, from: Int, to: Int) {
  require 0 <= from <= to <= entries.size
  claim (errors_in(entries, start, to) - errors_in(entries, start, from)).abs()
    <= largest_errors(entries, to) - largest_errors(entries, from)
  claim largest_errors(entries, to) <= entries[..to].sum(kind => kind.count())
  decreases to

  if to > 0 {
    errors_are_bounded(entries, start, min(from, to - 1), to - 1)
  }
}

pub proof fn partial_total_fits(counts: Counts, start: Generator, party: Int, precincts: Int) {
  require 0 <= party < counts.columns.size, 0 <= precincts <= counts.names.size
  claim 0 <= partial_total(counts, start, party, precincts) <= 2 * max_reported_votes

  spec column = counts.columns[party]
  errors_are_bounded(column.entries(), party_start(counts, start, party), 0, precincts)
  prove every other in counts.columns { other.total >= 0 }
}

// With no errors, every trial has the reported totals.
pub proof fn exact_counts_stay(counts: Counts, start: Generator) {
  require every column in counts.columns {
    every kind in column.entries() { kind.rate() == 0 }
  }

  claim every party, column in counts.columns { trial_totals(counts, start)[party] == column.total }

  prove every party, column in counts.columns {
    trial_totals(counts, start)[party] == column.total
  } by {
    prove every precincts in 0..=counts.names.size {
      errors_in(column.entries(), party_start(counts, start, party), precincts) == 0
    }
  }
}

// Each of a column's kinds has its spread.
pub spec fn are_spreads(kinds: [Kind], spreads: [Spread]) -> Bool {
  spreads.size == kinds.size
    and every number, kind in kinds { spreads[number] == Spread.new(kind.count(), kind.rate()) }
}

// `spreads[party]` has an item for each kind in that party's column. A trial takes a draw for each
// count, a party at a time, and even for an exact count. So changing one precinct's rate leaves the
// others' errors as they were.
pub type Miscounts {
  pub readonly counts: read Counts,
  pub readonly spreads: List<List<Spread>>,
  pub readonly seed: Int,
}
  claim @spreads.size == @counts.columns.size
  claim every party, column in @counts.columns { are_spreads(column.kinds, @spreads[party]) }

pub fn Miscounts.new(counts: Counts, seed: Int) -> Miscounts {
  claim identical(result.counts, counts) and result.seed == seed

  spreads =
    counts.columns.map(column => column.kinds.map(kind => Spread.new(kind.count(), kind.rate())))
  Miscounts { counts, spreads, seed }
}

// A trial's counts aren't kept. Each party's are drawn again from the generator that began them.
pub data Trial { totals: List<Votes> = [], starts: List<Generator> = [] }

pub fn Miscounts.trial(self, number: Int) -> Trial {
  spec start = Generator.new(@seed, number)
  claim result.totals == trial_totals(@counts, start)
  claim every party in 0..@spreads.size {
    result.starts[party] == party_start(@counts, start, party)
  }

  var generator = Generator.new(@seed, number), trial = Trial {}
  spec first = generator
  for party in 0..@spreads.size {
    invariant trial.totals.size == party and trial.starts.size == party
    invariant generator == party_start(@counts, first, party)
    invariant every done in 0..party {
      trial.totals[done] == trial_totals(@counts, first)[done]
        and trial.starts[done] == party_start(@counts, first, done)
    }

    trial.starts.push(generator)
    total = @column_total(party, edit generator)
    proof steps_add_up(first, party * @counts.names.size, @counts.names.size)
    trial.totals.push(total)
  }

  trial
}

fn Miscounts.column_total(self, party: Size, edit generator: Generator) -> Int {
  require party < @counts.columns.size
  spec column = @counts.columns[party]
  claim result == column.total + errors_in(column.entries(), old generator, @counts.names.size)
  claim generator == (old generator).after(@counts.names.size)

  var total = 0
  spec entries = @counts.columns[party].entries()
  generator = @draw_column(party, generator, (precinct, _, drawn) => {
    invariant total
      == entries[..precinct].sum(kind => kind.count()) + errors_in(entries, old generator, precinct)

    total += drawn
  })

  total
}

// Passes each precinct's position, its reported count and its drawn one. Returns the generator as
// those draws leave it.
pub inline fn Miscounts.draw_column(
  self,
  party: Size,
  start: Generator,
  visit: fn(Int, Count, Int),
) -> Generator {
  var generator = start
  column = @counts.columns[party]
  spreads = @spreads[party]
  column.each((precinct, kind) => {
    invariant generator == start.after(precinct)

    visit(precinct, column.kinds[kind].count(), spreads[kind].draw(generator.next()))
  })

  generator
}

// Returns one trial's counts, as `votes[party][precinct]`.
pub fn Miscounts.votes(self, number: Int) -> List<List<Votes>> {
  spec start = Generator.new(@seed, number)
  claim result.size == @counts.columns.size
  claim every party, column in @counts.columns {
    are_drawn(column.entries(), party_start(@counts, start, party), result[party])
  }

  var generator = Generator.new(@seed, number), votes = List<List<Votes>>()
  spec first = generator
  for party in 0..@spreads.size {
    invariant votes.size == party and generator == party_start(@counts, first, party)

    votes.push(@column_votes(party, edit generator))
    proof steps_add_up(first, party * @counts.names.size, @counts.names.size)
  }

  votes
}

fn Miscounts.column_votes(self, party: Size, edit generator: Generator) -> List<Votes> {
  require party < @counts.columns.size
  claim are_drawn(@counts.columns[party].entries(), old generator, result)
  claim generator == (old generator).after(@counts.names.size)

  var votes = List<Votes>()
  spec entries = @counts.columns[party].entries()
  generator = @draw_column(party, generator, (precinct, _, drawn) => {
    invariant are_drawn(entries[..precinct], old generator, votes)

    votes.push(drawn)
  })

  votes
}

// Each count has had its own draw.
pub spec fn are_drawn(entries: [Kind], start: Generator, votes: [Votes]) -> Bool {
  votes.size == entries.size and every precinct, kind in entries {
    votes[precinct] == drawn_count(kind, start.after(precinct).bits())
  }
}

// So the counts that `votes` returns add up to the totals that `trial` does.
pub proof fn drawn_counts_add_up(
  entries: [Kind],
  start: Generator,
  votes: [Votes],
  precincts: Int,
) {
  require are_drawn(entries, start, votes), 0 <= precincts <= entries.size
  claim votes[..precincts].sum()
    == entries[..precincts].sum(kind => kind.count()) + errors_in(entries, start, precincts)
}
