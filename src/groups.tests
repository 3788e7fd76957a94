import random
import ./counts_file
import ./miscounts { Miscounts }
import ./samples { SmallRules, uneven_election }
import ./schedule { Schedules, every_count }
import ./units { ErrorRate }

fn expect_plain_totals(text: Str, seed: Int, first_trial: Int) {
  reported = counts_file.parse(text, none)
  miscounts = Miscounts.new(reported, seed)
  trials =
    List.filled_by(2, batch => batches.filled_by(lane => u32(first_trial + 2 * lane + batch)))
  schedule = every_count(miscounts)
  var group = Group.new(schedule)
  group.draw(trials)
  for batch in 0..trials.size {
    totals = group.party_totals(batch)
    for lane in 0..batches.width {
      expect totals.map(total => Int(batches.at(total, lane)))
        == miscounts.trial(batches.at(trials[batch], lane)).totals.map(total => Int(total))
    }
  }
}

data SmallPrecinct { red: u16, blue: u8, rate: ErrorRate }
type SmallPrecincts = List<SmallPrecinct> where 1 <= it.size <= 20
type FirstTrial = Int where 1 <= it <= 1_000_000_000

test "each lane draws its own trial's errors" (
  precincts: SmallPrecincts,
  seed: Int,
  first_trial: FirstTrial,
) {
  var text = "precinct,Red,Blue,error_percent\n"
  for name, precinct in precincts {
    text.add("{name},{precinct.red},{precinct.blue},{precinct.rate}\n")
  }

  expect_plain_totals(text, seed, first_trial)
}

test "long columns with every size of count get their own trial's errors" {
  var rng = random.new(1), text = "precinct,Red,Blue,error_percent\n"
  for name in 0..each(256, 2301) {
    text.add("{name},{rng.below(1 << rng.below(20))},{rng.below(3)},{rng.below(3)}\n")
  }

  expect_plain_totals(text, 1, 1)
}

test "a trial within a schedule's tolerances is in its outlook, with the totals that it needs" (
  small: SmallRules,
  seed: Int,
) {
  election = uneven_election(small, seed) else return
  miscounts = Miscounts.new(election.counts, seed)
  schedules = Schedules.new(election.rules, miscounts, 1.0)
  is_safe = each(false, true)
  schedule = if is_safe and schedules.fallback is some(fallback) {
    fallback
  } else {
    schedules.first
  }

  var group = Group.new(schedule)
  group.draw([batches.counting_from(1)])
  if is_safe { expect group.within_tolerances(0) == batches.every_lane }
  samples.each_lane(group.within_tolerances(0), lane => {
    totals = miscounts.trial(lane + 1).totals
    for party, range in schedule.outlook.ranges { expect range.low <= totals[party] <= range.high }
    for party, total in group.party_totals(0) {
      if schedule.outlook.needs_total(party) { expect batches.at(total, lane) == totals[party] }
    }
  })
}

test "the most votes at the highest rate don't wrap" {
  lines =
    each("A,2000000000,100", "A,1999999999,99.9999\nB,1,100", "A,1000000000,100\nB,1000000000,100")
  expect_plain_totals("precinct,Red,error_percent\n{lines}", each(0..8), 1)
}
