import random
import ./counts
import ./samples

fn expect_plain_totals(text: Str, seed: Int, first_trial: Int) {
  reported = counts.parse(text, none)
  miscounts = Miscounts.new(reported, seed)
  trials =
    List.filled_by(2, batch => batches.filled_by(lane => u32(first_trial + 2 * lane + batch)))
  rules = samples.dhondt(reported.parties.size, 1)
  plan = Plan.new(rules, miscounts)
  var group = Group.new(plan)
  for numbers in trials { group.add(numbers) }
  group.draw()
  for batch in 0..trials.size {
    totals = group.party_totals(batch)
    for lane in 0..batches.width {
      expect totals.map(total => Int(batches.at(total, lane)))
        == miscounts.trial(batches.at(trials[batch], lane)).totals.map(total => Int(total))
    }
  }
}

data SmallPrecinct { red: u16, blue: u8, rate: counts.ErrorRate }
type SmallPrecincts = List<SmallPrecinct> where 1 <= it.size <= 20
type FirstTrial = Int where 1 <= it <= 1_000_000_000

test "each lane draws its own trial's errors" (
  precincts: SmallPrecincts,
  seed: Int,
  first_trial: FirstTrial,
) {
  var text = "precinct,Red,Blue,error_percent\n"
  for name, precinct in precincts {
    text.add("{name},{precinct.red},{precinct.blue},{precinct.rate}\n")
  }

  expect_plain_totals(text, seed, first_trial)
}

test "long columns with every size of count get their own trial's errors" {
  var rng = random.new(1), text = "precinct,Red,Blue,error_percent\n"
  for name in 0..each(256, 2301) {
    text.add("{name},{rng.below(1 << rng.below(20))},{rng.below(3)},{rng.below(3)}\n")
  }

  expect_plain_totals(text, 1, 1)
}

test "the most votes at the highest rate don't wrap" {
  rows =
    each("A,2000000000,100", "A,1999999999,99.9999\nB,1,100", "A,1000000000,100\nB,1000000000,100")
  expect_plain_totals("precinct,Red,error_percent\n{rows}", each(0..8), 1)
}
