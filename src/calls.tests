import ./rules { Rules }
import ./samples { dhondt, election_of, with_green_threshold }

// Each call as "figure: Red 2 v Blue 1", or as "figure: Red" for a threshold.
fn calls_in(rows: Str, take rules: Rules, most_wrong: Int) -> List<Text> {
  election = election_of(rows, rules, rate: 10)
  names = election.counts.parties
  shown(Limits.new(election), most_wrong).map(call => match call.contest {
    :ratio(a, b) => "{call.figure}: {names[a.party]} {a.held + 1} v {names[b.party]} {b.held + 1}"
    :threshold(party) => "{call.figure}: {names[party]}"
  })
}

test "calls with one figure go by the first party, its threshold, and the second party" {
  expect calls_in("A,30,20,5,100", dhondt(3, 2), 1) == [
    "1: Red",
    "1: Red 1 v Blue 2",
    "1: Red 1 v Green 1",
    "1: Blue",
    "1: Blue 1 v Red 2",
    "1: Blue 1 v Green 1",
  ]
}

test "the calls within the plan's reach are shown, or else the closest alone" {
  rows = "A,100,80,92,\nB,100,90,93,\nC,100,90,94,"
  expect calls_in(rows, dhondt(3, 1), 1) == ["2: Red 1 v Green 1"]
  expect calls_in(rows, dhondt(3, 1), 2) == ["2: Red 1 v Green 1"]
  expect calls_in(rows, dhondt(3, 1), 3) == ["2: Red 1 v Green 1", "3: Red 1 v Blue 1"]
}

test "calls that nothing can turn are dropped" {
  expect calls_in("A,100,80,0,", dhondt(3, 1), 9).is_empty()
  expect calls_in("A,7,7,7,0", dhondt(3, 1), 9).is_empty()
}

test "a tied seat is both its party's last and its next" {
  expect calls_in("A,200,100,95,", dhondt(3, 2), 1)
    == ["1: Red 2 v Blue 1", "1: Red 2 v Green 1", "1: Blue 1 v Red 2", "1: Blue 1 v Green 1"]
}

test "an unqualified party is left out unless its first seat could catch a last one" {
  expect calls_in("A,400,0,99,", with_green_threshold(200_000, seats: 3), 1).is_empty()
  expect calls_in("A,400,0,99,", with_green_threshold(200_000, seats: 4), 1) == ["1: Green"]
}

test "an unqualified party that could only draw level with a last seat is still a call" {
  // Red's fourth seat can fall to 99, and Green's first can rise to 99.
  rules = with_green_threshold(200_000, seats: 4)
  expect calls_in("A,440,0,90,", rules, 1) == ["1: Green"]
  expect calls_in("A,440,0,90,", Rules { ..rules, tie_rule: :more_votes }, 1).is_empty()
}
