// Describes how a trial's outcome differs from the reported one, a seat at a time.
part proofs/changes

import ./allocation { Outcome, Seat, bid }
import ./contests { Contest }
import ./rules { Rules }
import ./units { Votes }

// Where one of the available seats goes. It's left empty if no party qualifies.
pub type Holder = party(Seat) | tie(List<Seat>) | nobody

// `contest` is the one that went the other way in the trial.
pub data Change { from: Holder, to: Holder, contest: Contest }

type Status = out | tied | won

// The claims' own definition of a holder having a seat in one outcome that it lacks in the other.
pub spec fn holds_only_in(outcome: Outcome, other: Outcome, holder: Holder) -> Bool {
  match holder {
    :party(seat) => seat.party < outcome.won.size
      and seat.party < other.won.size
      and other.won[seat.party] <= seat.held < outcome.won[seat.party]
    :tie(seats) => seats == tie_of(outcome) and tied_seats_only_in(outcome, other) > 0
    :nobody => false
  }
}

pub spec fn has_same_seats(one: Outcome, other: Outcome) -> Bool {
  one.won == other.won and one.is_tied == other.is_tied
}

// Pairs the seats that were lost with those that were gained. If there are several, the weakest
// that was lost goes to the strongest that was gained, by the `reported` votes.
pub fn between(rules: Rules, reported: [Votes], before: Outcome, after: Outcome) -> List<Change> {
  require reported.size == rules.parties.size, before.adds_up(rules), after.adds_up(rules)
  require before.is_qualified.has(true)
  claim never panics

  // No seat changes hands without being listed, and no other is listed.
  claim result.is_empty() == has_same_seats(before, after)
  claim every holder: Holder {
    result.any(change => change.from == holder) == holds_only_in(before, after, holder)
  }

  claim every holder: Holder {
    result.any(change => change.to == holder)
      == (holds_only_in(after, before, holder)
        or (holder == :nobody and not after.is_qualified.has(true)))
  }

  claim repeats_are_together(result)

  givers = givers_of(rules, reported, before, after)
  proof seats_balance(rules, before, after)
  if not after.is_qualified.has(true) {
    prove every from in givers { from.stands_for().size > 0 } by {
      finds_seats(rules, before, after, from)
    }

    return givers.map(from => Change {
      from,
      to: :nobody,
      contest: :threshold(from.seats()[0].party),
    })
  }

  takers = takers_of(rules, reported, before, after)
  if givers.size != takers.size { panic("both outcomes fill the same number of seats") }
  if givers.is_empty() { return [] }

  // Two seats can both leave a tie because of what happened to a third.
  elsewhere = any_contest(rules, before, after, givers, takers)
  var found = List<Change>()
  for at, from in givers {
    invariant found.size == at and are_paired(givers, takers, found)

    // A tie is listed once for each of its seats, and a large one is too slow to search each time.
    to = takers[at]
    contest = if at > 0 and from == givers[at - 1] and to == takers[at - 1] {
      found[at - 1].contest
    } else {
      contest_between(rules, before, after, from, to) else elsewhere
    }

    found.push(Change { from, to, contest })
  }

  found
}

// Returns the holder of each seat that was lost, weakest first.
fn givers_of(rules: Rules, reported: [Votes], before: Outcome, after: Outcome) -> List<Holder> {
  proved require reported.size == rules.parties.size, before.adds_up(rules), after.adds_up(rules)
  claim never panics
  claim are_holders(before, after, result)

  var lost = seats_only_in(before, after)
  spec listed = lost
  sort_seats(rules, reported, after, :weakest_first, edit lost)
  (ties, parties) = (ties_only_in(before, after), lost.map(seat => Holder.party(seat)))
  proof join_holders(before, after, listed, lost, parties, ties)
  ties + parties
}

// Returns the holder of each seat that was gained, strongest first.
fn takers_of(rules: Rules, reported: [Votes], before: Outcome, after: Outcome) -> List<Holder> {
  proved require reported.size == rules.parties.size, before.adds_up(rules), after.adds_up(rules)
  claim never panics
  claim are_holders(after, before, result)

  var gained = seats_only_in(after, before)
  spec listed = gained
  sort_seats(rules, reported, before, :strongest_first, edit gained)
  (parties, ties) = (gained.map(seat => Holder.party(seat)), ties_only_in(after, before))
  proof join_holders(after, before, listed, gained, parties, ties)
  parties + ties
}

type Order = weakest_first | strongest_first

// A seat that enters or leaves a tie counts as strongest, which is the end where that tie stands.
fn sort_seats(rules: Rules, reported: [Votes], other: Outcome, order: Order, edit seats: [Seat]) {
  proved require reported.size == rules.parties.size, are_real(rules, seats)
  proved require other.won.size == reported.size, other.is_tied.size == reported.size
  claim never panics
  claim is_permutation(seats, old seats)

  seats.sort_with((a, b) => {
    (weak, strong) = if order == :weakest_first { (a, b) } else { (b, a) }
    (weak_ties, strong_ties) = (status(other, weak) == :tied, status(other, strong) == :tied)
    if weak_ties != strong_ties { strong_ties } else { is_stronger(rules, reported, strong, weak) }
  })
}

fn contest_between(
  rules: Rules,
  before: Outcome,
  after: Outcome,
  from: Holder,
  to: Holder,
) -> Contest? {
  proved require before.adds_up(rules), after.adds_up(rules)
  proved require holds_only_in(before, after, from), holds_only_in(after, before, to)
  claim never panics

  proof finds_seats(rules, before, after, from)
  proof finds_seats(rules, after, before, to)
  find_contest(before, after, from.seats(), to.seats())
}

fn any_contest(
  rules: Rules,
  before: Outcome,
  after: Outcome,
  givers: [Holder],
  takers: [Holder],
) -> Contest {
  proved require before.adds_up(rules), after.adds_up(rules)
  proved require before.is_qualified.has(true), after.is_qualified.has(true)
  proved require are_holders(before, after, givers),
    are_holders(after, before, takers),
    givers.size > 0
  claim never panics

  (defenders, challengers) = (seats_of(givers), seats_of(takers))
  proof lists_moved_seats(rules, before, after, givers, defenders)
  proof lists_moved_seats(rules, after, before, takers, challengers)
  proof some_bid_overtakes(rules, before, after)
  find_contest(before, after, defenders, challengers)
    else panic("a seat only moves when one bid overtakes another")
}

fn Holder.seats(self) -> List<Seat> {
  claim never panics
  claim result == @stands_for()

  match self {
    :party(seat) => [seat]
    :tie(seats) => seats
    :nobody => []
  }
}

// A tie's bids are listed once, however many seats it holds.
fn seats_of(holders: [Holder]) -> List<Seat> {
  claim never panics
  claim every seat: Seat {
    result.has(seat) == any holder in holders { holder.stands_for().has(seat) }
  }

  Set.of(holders).keys().flat_map(Holder.seats)
}

fn is_stronger(rules: Rules, votes: [Votes], a: Seat, b: Seat) -> Bool {
  bid(rules, votes, a.party, a.held).beats(bid(rules, votes, b.party, b.held))
}

fn status(outcome: Outcome, seat: Seat) -> Status {
  won = outcome.won[seat.party]
  if seat.held < won { return :won }
  if seat.held == won and outcome.is_tied[seat.party] { :tied } else { :out }
}

fn seats_only_in(outcome: Outcome, other: Outcome) -> List<Seat> {
  proved require outcome.won.size == other.won.size
  claim never panics
  claim are_seats_only_in(outcome, other, result)

  var seats = List<Seat>()
  for party, won in outcome.won {
    invariant is_distinct(seats) and seats.size == surplus(outcome.won, other.won, party)

    for held in other.won[party]..won {
      invariant every seat: Seat {
        seats.has(seat)
          == (holds_only_in(outcome, other, :party(seat))
            and (seat.party < party or (seat.party == party and seat.held < held)))
      }

      seats.push(Seat { party, held })
    }
  }

  seats
}

// Returns the seats that the tied parties are bidding for.
pub fn tied_bids(outcome: Outcome) -> List<Seat> {
  require outcome.is_tied.size == outcome.won.size
  claim never panics
  claim result == tie_of(outcome)

  var seats = List<Seat>()
  for party, held in outcome.won {
    if outcome.is_tied[party] { seats.push(Seat { party, held }) }
  }

  seats
}

// Returns the outcome's tie once for each seat that it holds there and not in the other.
fn ties_only_in(outcome: Outcome, other: Outcome) -> List<Holder> {
  proved require outcome.is_tied.size == outcome.won.size, other.is_tied.size == other.won.size
  claim never panics
  claim are_ties_only_in(outcome, other, result)

  tie = tied_bids(outcome)
  shared = if tie == tied_bids(other) { min(outcome.tied_seats, other.tied_seats) } else { 0 }
  List.filled(outcome.tied_seats - shared, Holder.tie(tie))
}

fn find_contest(
  before: Outcome,
  after: Outcome,
  defenders: [Seat],
  challengers: [Seat],
) -> Contest? {
  proved require has_parties(before, defenders), has_parties(before, challengers)
  proved require has_parties(after, defenders), has_parties(after, challengers)
  claim never panics
  claim (result is none) == every defender in defenders {
    every challenger in challengers { not is_overtaken(before, after, defender, challenger) }
  }

  for defender in defenders {
    for challenger in challengers {
      was = lead(before, defender, challenger) else continue
      now = lead(after, defender, challenger) else continue
      if now >= was { continue }
      if not after.is_qualified[defender.party] { return :threshold(defender.party) }
      if not before.is_qualified[challenger.party] { return :threshold(challenger.party) }
      return :ratio(defender, challenger)
    }
  }

  none
}

// Returns 1 if `a` did better than `b`, -1 if it did worse, and 0 if they tied. If both won or both
// missed out, the outcome doesn't say which was ahead.
fn lead(outcome: Outcome, a: Seat, b: Seat) -> Int? {
  match (status(outcome, a), status(outcome, b)) {
    (:won, :won) | (:out, :out) => none
    (:tied, :tied) => 0
    (:won, _) | (_, :out) => 1
    else => -1
  }
}
