import random
import ./allocation { allocate }
import ./rules { Party }
import ./samples { SmallRules, dhondt }

fn changes(rules: Rules, reported: [Votes], trial: [Votes]) -> List<Change> {
  between(rules, reported, allocate(rules, reported), allocate(rules, trial))
}

fn seat(party: Size, held: Size) -> Seat { Seat { party, held } }

test "nothing changes if the seats stay where they were" {
  expect changes(dhondt(2, 2), [210, 100], [205, 101]) == []
  expect changes(dhondt(2, 2), [200, 100], [202, 101]) == []
}

test "a seat can move, enter a tie or leave one" {
  (red, blue) = (seat(0, 1), seat(1, 0))
  contest = Contest.ratio(red, blue)
  expect changes(dhondt(2, 2), [201, 100], [199, 100])
    == [Change { from: :party(red), to: :party(blue), contest }]
  expect changes(dhondt(2, 2), [201, 100], [200, 100])
    == [Change { from: :party(red), to: :tie([red, blue]), contest }]
  expect changes(dhondt(2, 2), [200, 100], [199, 100])
    == [Change { from: :tie([red, blue]), to: :party(blue), contest }]
}

test "a party that falls below its threshold gives up each of its seats, weakest first" {
  rules = Rules { ..dhondt(3, 7), parties: [Party {}, Party {}, Party { threshold: 300_000 }] }
  expect changes(rules, [410, 290, 300], [410, 290, 299]) == [
    Change { from: :party(seat(2, 1)), to: :party(seat(0, 3)), contest: :threshold(2) },
    Change { from: :party(seat(2, 0)), to: :party(seat(1, 2)), contest: :threshold(2) },
  ]
  expect changes(rules, [410, 290, 299], [410, 290, 300])
    .all(change => change.contest == :threshold(2))
}

test "a seat that enters or leaves a tie is paired with that tie" {
  (strong, weak, gained, level) = (seat(0, 0), seat(1, 0), seat(2, 0), seat(3, 0))
  tie = Holder.tie([weak, level])
  entering = changes(dhondt(4, 2), [10, 9, 8, 7], [7, 8, 10, 8])
  expect entering.map(change => (change.from, change.to))
    == [(:party(strong), :party(gained)), (:party(weak), tie)]

  leaving = changes(dhondt(4, 2), [10, 8, 7, 8], [7, 9, 10, 8])
  expect leaving.map(change => (change.from, change.to))
    == [(tie, :party(weak)), (:party(strong), :party(gained))]
}

test "a tie that ends because a third party drops out is put down to its threshold" {
  rules = Rules { ..dhondt(3, 2), parties: [Party {}, Party {}, Party { threshold: 400_000 }] }
  expect changes(rules, [30, 30, 40], [30, 30, 39]).map(change => change.contest)
    == [:threshold(2), :threshold(2)]
}

test "one party can leave a tie between 2,000, within a test's time limit" {
  reported = List<Votes>.filled(2000, 100)
  trial = reported[..1999] + [Votes(101)]
  tie = List.filled_by(2000, party => seat(party, 0))
  contest = Contest.ratio(seat(0, 0), seat(1999, 0))
  expect changes(dhondt(2000, 1000), reported, trial)
    == [Change { from: :tie(tie), to: :party(seat(1999, 0)), contest }]
      + List.filled(999, Change { from: :tie(tie), to: :tie(tie[..1999]), contest })
}

test "the seats are left empty if the only qualified party drops out" {
  expect changes(dhondt(1, 1), [1], [0])
    == [Change { from: :party(seat(0, 0)), to: :nobody, contest: :threshold(0) }]
}

fn add_seat(edit won: [Int], edit tied_seats: Int, holder: Holder, step: Int) {
  match holder {
    :party(seat) => won[seat.party] += step
    :tie(_) => tied_seats += step
    :nobody => {}
  }
}

fn expect_changes_add_up(rules: Rules, reported: [Votes], trial: [Votes]) {
  (before, after) = (allocate(rules, reported), allocate(rules, trial))
  if not before.is_qualified.has(true) { return }  // The program refuses such counts.

  var won = before.won.map(seats => Int(seats)), tied_seats = Int(before.tied_seats)
  found = between(rules, reported, before, after)
  for change in found {
    add_seat(edit won, edit tied_seats, change.from, -1)
    add_seat(edit won, edit tied_seats, change.to, 1)
    expect match change.contest {
      :threshold(party) => before.is_qualified[party] != after.is_qualified[party]
      :ratio(a, b) => not is_stronger(rules, reported, b, a)
        and not is_stronger(rules, trial, a, b)
        and (is_stronger(rules, reported, a, b) or is_stronger(rules, trial, b, a))
    }
  }

  expect won == after.won.map(seats => Int(seats)) and tied_seats == after.tied_seats
  expect found.is_empty() == (before.won == after.won and before.is_tied == after.is_tied)
}

test "the changes add up to the trial's outcome, and each contest really turned" (
  small: SmallRules,
  seed: Int,
) {
  rules = small.rules()
  var rng = random.new(seed)
  for _ in 0..40 {
    reported = rules.parties.map(_ => Votes(rng.below(7)))
    trial = reported.map(votes => Votes(max(votes + rng.between(-1, 1), 0)))
    expect_changes_add_up(rules, reported, trial)
  }
}

const crowd = 1500

// A crowd of level parties is tied for half of the seats, and one large party holds the rest.
type Crowd = level | last_ahead | last_behind | half_ahead | large_party_out

fn Crowd.votes(self) -> List<Votes> {
  var votes = List<Votes>.filled(crowd, 100) + [Votes(50 * crowd + 50)]
  match self {
    :level => {}
    :last_ahead => votes[crowd - 1] = 101
    :last_behind => votes[crowd - 1] = 99
    :half_ahead => votes[crowd / 2..crowd].fill(101)
    :large_party_out => votes[crowd] = 1
  }

  votes
}

test "so they do in good time, however a very large tie begins, changes or ends" {
  var rules = dhondt(crowd + 1, crowd)
  rules.parties[crowd].threshold = 100_000
  expect_changes_add_up(rules, each(Crowd.all).votes(), each(Crowd.all).votes())
}
