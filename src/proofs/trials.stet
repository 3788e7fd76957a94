// Keeps the books on the trials. Each is in a tally, among the strays, or waiting in a `Seen`.
part of trials

import ../election

spec fn can_run(election: Election, schedule: Schedule) -> Bool {
  schedule.outlook.is_for(election.rules) and identical(schedule.counts, election.counts)
}

spec fn can_use_both(election: Election, schedule: Schedule, safe: Schedule) -> Bool {
  can_run(election, schedule)
    and can_run(election, safe)
    and safe.seed == schedule.seed
    and safe.tolerances.is_empty()
}

spec fn can_use(election: Election, schedules: Schedules) -> Bool {
  can_use_both(election, schedules.first, schedules.safe())
}

spec fn Trials.number_at(self, at: Int) -> u32 {
  match self {
    :all => if 0 <= at < u32.max_value() { u32(at + 1) } else { 0 }
    :listed(numbers) => numbers.get(at) else 0
  }
}

spec fn Trials.has_batch(self, start: Int, numbers: Batch) -> Bool {
  every lane in 0..width { batches.at(numbers, lane) == @number_at(start + lane) }
}

spec fn times_in(election: Election, event: Event, seed: Int, numbers: [u32]) -> Int {
  numbers.count(number => happens(election, event, seed, number))
}

// In how many of the first `end` trials the event happens.
spec fn Trials.times(self, election: Election, event: Event, seed: Int, end: Int) -> Int {
  claim match self {
    :all => not 0 <= end <= u32.max_value()
      or result == range_list(1, end + 1).count(trial => happens(election, event, seed, trial))
    :listed(numbers) =>
      not 0 <= end <= numbers.size or result == times_in(election, event, seed, numbers[..end])
  }

  if end <= 0 { return 0 }
  @times(election, event, seed, end - 1) + Int(happens(election, event, seed, @number_at(end - 1)))
}

spec fn Results.count(self, election: Election, event: Event, seed: Int) -> Int {
  @tally.count(event) + times_in(election, event, seed, @strays)
}

// Each of the trials from `start` up to `end` is counted in the tally, or else is a stray.
spec fn Results.accounts_for(
  self,
  election: Election,
  schedule: Schedule,
  trials: Trials,
  start: Int,
  end: Int,
) -> Bool {
  (not schedule.tolerances.is_empty() or @strays.is_empty())
    and if floats_round_to_nearest() {
      every event: Event {
        @count(election, event, schedule.seed)
          == trials.times(election, event, schedule.seed, end)
            - trials.times(election, event, schedule.seed, start)
      }
    } else {
      true
    }
}

// The same, while some are still waiting.
spec fn Results.accounts_with(
  self,
  seen: Seen,
  election: Election,
  schedule: Schedule,
  trials: Trials,
  start: Int,
  end: Int,
) -> Bool {
  (not schedule.tolerances.is_empty() or @strays.is_empty())
    and if floats_round_to_nearest() {
      every event: Event {
        @count(election, event, schedule.seed) + waiting(election, schedule.outlook, event, seen)
          == trials.times(election, event, schedule.seed, end)
            - trials.times(election, event, schedule.seed, start)
      }
    } else {
      true
    }
}

spec fn means(election: Election, outlook: Outlook, event: Event, standings: [Standing]) -> Bool {
  shows(election, event, meant_outcome(election.rules, outlook, standings))
}

spec fn waiting(election: Election, outlook: Outlook, event: Event, seen: Seen) -> Int {
  waiting_in(election, outlook, event, seen.entry_list())
}

spec fn waiting_in(
  election: Election,
  outlook: Outlook,
  event: Event,
  entries: [MapEntry<List<Standing>, Alike>],
) -> Int {
  entries.sum(entry => if means(election, outlook, event, entry.key) {
    entry.value.trials
  } else {
    0
  })
}

// The numbers in those of the set's lanes that are below `end`.
spec fn numbers_in(numbers: Batch, set: LaneSet, end: Int) -> [u32] {
  if end <= 0 or end > width { return [] }
  numbers_in(numbers, set, end - 1)
    + if has_bit(set, end - 1) { [batches.at(numbers, end - 1)] } else { [] }
}

proof fn skips_lanes(numbers: Batch, set: LaneSet, start: Int, end: Int) {
  require 0 <= start <= end <= width, every lane in start..end { not has_bit(set, lane) }
  claim numbers_in(numbers, set, end) == numbers_in(numbers, set, start)

  if end > start { skips_lanes(numbers, set, start, end - 1) }
}

// How many of the set's lanes below `end` have standings that mean the event.
spec fn lanes_showing(
  election: Election,
  awards: Awards,
  event: Event,
  set: LaneSet,
  end: Int,
) -> Int {
  if end <= 0 or end > width { return 0 }
  lanes_showing(election, awards, event, set, end - 1) + Int(
    has_bit(set, end - 1) and means(election, awards.outlook, event, awards.standings(end - 1))
  )
}

proof fn takes_none(awards: Awards) {
  claim every election: Election {
    every event: Event {
      every end in 0..=width { lanes_showing(election, awards, event, 0, end) == 0 }
    }
  }
}

// `set` is made up of the other two.
spec fn splits(set: LaneSet, one: LaneSet, other: LaneSet) -> Bool {
  every lane in 0..width {
    Int(has_bit(set, lane)) == Int(has_bit(one, lane)) + Int(has_bit(other, lane))
  }
}

proof fn takes_alike(
  awards: Awards,
  standings: [Standing],
  set: LaneSet,
  alike: LaneSet,
  rest: LaneSet,
) {
  require splits(set, alike, rest)
  require every lane in 0..width {
    if has_bit(alike, lane) { awards.standings(lane) == standings }
  }

  claim every election: Election {
    every event: Event {
      lanes_showing(election, awards, event, set, width)
        == lanes_showing(election, awards, event, rest, width)
          + if means(election, awards.outlook, event, standings) {
            batches.lanes_below(alike, width)
          } else {
            0
          }
    }
  }
}

// Each lane in the set has the standings of the trial whose number it has.
spec fn has_outcomes(
  election: Election,
  awards: Awards,
  seed: Int,
  numbers: Batch,
  set: LaneSet,
) -> Bool {
  every lane in 0..width {
    if has_bit(set, lane) {
      stands_for(
        election.rules,
        awards.outlook,
        awards.standings(lane),
        votes_in(election, seed, batches.at(numbers, lane)),
      )
    }
  }
}

proof fn outcome_decides(
  election: Election,
  event: Event,
  seed: Int,
  trial: Int,
  outcome: Outcome,
) {
  require is_allocation(election.rules, votes_in(election, seed, trial), outcome)
  claim happens(election, event, seed, trial) == shows(election, event, outcome)

  prove every other: Outcome {
    if is_allocation(election.rules, votes_in(election, seed, trial), other) { other == outcome }
  } by {
    allocation.has_one_allocation(election.rules, votes_in(election, seed, trial), other, outcome)
  }
}

proof fn counts_lanes_below(
  election: Election,
  awards: Awards,
  event: Event,
  seed: Int,
  trials: Trials,
  start: Int,
  count: Int,
  numbers: Batch,
  within: LaneSet,
  strayed: LaneSet,
  end: Int,
) {
  require 0 <= start <= 1 << 56, 0 <= count, 0 <= end <= width, trials.has_batch(start, numbers)
  require has_outcomes(election, awards, seed, numbers, within)
  require every lane in 0..width {
    Int(lane < count) == Int(has_bit(within, lane)) + Int(has_bit(strayed, lane))
  }

  claim lanes_showing(election, awards, event, within, end)
      + times_in(election, event, seed, numbers_in(numbers, strayed, end))
    == trials.times(election, event, seed, start + min(end, count))
      - trials.times(election, event, seed, start)

  if end > 0 {
    counts_lanes_below(
      election,
      awards,
      event,
      seed,
      trials,
      start,
      count,
      numbers,
      within,
      strayed,
      end - 1,
    )
    if has_bit(within, end - 1) {
      spec (standings, trial) = (awards.standings(end - 1), batches.at(numbers, end - 1))
      lanes.standings_mean_allocation(
        election.rules,
        awards.outlook,
        standings,
        votes_in(election, seed, trial),
      )
      outcome_decides(
        election,
        event,
        seed,
        trial,
        meant_outcome(election.rules, awards.outlook, standings),
      )
    }
  }
}

// A batch's first `count` trials are each within the tolerances or a stray.
proof fn counts_batch(
  election: Election,
  awards: Awards,
  seed: Int,
  trials: Trials,
  start: Size,
  count: Int,
  numbers: Batch,
  within: LaneSet,
  strayed: LaneSet,
) {
  require 0 <= count <= width, trials.has_batch(start, numbers)
  require not floats_round_to_nearest() or has_outcomes(election, awards, seed, numbers, within)
  require every lane in 0..width {
    Int(lane < count) == Int(has_bit(within, lane)) + Int(has_bit(strayed, lane))
  }

  claim strayed != 0 or numbers_in(numbers, strayed, width).is_empty()

  claim every event: Event {
    if floats_round_to_nearest() {
      lanes_showing(election, awards, event, within, width)
          + times_in(election, event, seed, numbers_in(numbers, strayed, width))
        == trials.times(election, event, seed, start + count)
          - trials.times(election, event, seed, start)
    }
  } by {
    counts_lanes_below(
      election, awards, event, seed, trials, start, count, numbers, within, strayed, width,
    )
  }
}

proof fn misses_nothing(election: Election, seed: Int, trials: TrialNumber, tally: Tally) {
  require every event: Event {
    tally.count(event)
      == range_list(1, trials + 1).count(trial => happens(election, event, seed, trial))
  }

  claim tally.trials == trials
  claim every holder: Holder {
    every trial in 1..=trials {
      if happens(election, :loss(holder), seed, trial) { tally.by_seat.has(holder) }
    }
  }

  prove every trial in 1..=trials { happens(election, :trial, seed, trial) } by {
    unfold happens(election, :trial, seed, trial)
  }

  prove every holder: Holder {
    every trial in 1..=trials {
      if happens(election, :loss(holder), seed, trial) { tally.count(:loss(holder)) > 0 }
    }
  } by {
    prove range_list(1, trials + 1)[trial - 1] == trial
  }
}
