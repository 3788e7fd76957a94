// Describes how a trial's outcome differs from the reported one, a seat at a time.
import ./allocation { Outcome, bid }
import ./rules { Rules, Votes }

// The seat that a party bids for when it already holds `held` others.
pub data Seat { party: Size, held: Size }

// Where one of the available seats goes. It's left empty if no party qualifies.
pub type Holder = party(Seat) | tie(List<Seat>) | nobody

// The close call that went the other way in a trial.
pub type Contest = ratio(defender: Seat, challenger: Seat) | threshold(party: Size)

pub fn Contest.parties(self) -> List<Size> {
  match self {
    :ratio(defender, challenger) => [defender.party, challenger.party]
    :threshold(party) => [party]
  }
}

pub data Change { from: Holder, to: Holder, contest: Contest }

type Status = out | tied | won

// Pairs the seats that were lost with those that were gained. If there are several, the weakest
// that was lost goes to the strongest that was gained, by the `reported` votes.
pub fn between(rules: Rules, reported: [Votes], before: Outcome, after: Outcome) -> List<Change> {
  var lost = seats_only_in(before, after), gained = seats_only_in(after, before)
  lost.sort_with((a, b) => is_stronger(rules, reported, b, a))
  gained.sort_with((a, b) => is_stronger(rules, reported, a, b))

  // A seat that enters or leaves a tie is moved to the end at which that tie stands.
  lost.sort_by(seat => status(after, seat) == :tied)
  gained.sort_by(seat => status(before, seat) != :tied)
  givers = ties_only_in(before, after) + lost.map(seat => Holder.party(seat))
  if not after.is_qualified.has(true) {
    return givers.map(from => Change {
      from,
      to: :nobody,
      contest: :threshold(from.seats()[0].party),
    })
  }

  takers = gained.map(seat => Holder.party(seat)) + ties_only_in(after, before)
  if givers.size != takers.size { panic("both outcomes fill the same number of seats") }
  List.filled_by(givers.size, at => {
    (from, to) = (givers[at], takers[at])

    // Two seats can both leave a tie because of what happened to a third.
    contest = find_contest(before, after, from.seats(), to.seats())
      else find_contest(before, after, givers.flat_map(Holder.seats), takers.flat_map(Holder.seats))
      else panic("a seat only moves when one bid overtakes another")
    Change { from, to, contest }
  })
}

fn Holder.seats(self) -> List<Seat> {
  match self {
    :party(seat) => [seat]
    :tie(seats) => seats
    :nobody => []
  }
}

fn is_stronger(rules: Rules, votes: [Votes], a: Seat, b: Seat) -> Bool {
  bid(rules, votes, a.party, a.held).beats(bid(rules, votes, b.party, b.held))
}

fn status(outcome: Outcome, seat: Seat) -> Status {
  won = outcome.won[seat.party]
  if seat.held < won { return :won }
  if seat.held == won and outcome.is_tied[seat.party] { :tied } else { :out }
}

fn seats_only_in(outcome: Outcome, other: Outcome) -> List<Seat> {
  var seats = List<Seat>()
  for party, won in outcome.won {
    for held in other.won[party]..won { seats.push(Seat { party, held }) }
  }

  seats
}

// Returns the seats that the tied parties are bidding for.
pub fn tied_bids(outcome: Outcome) -> List<Seat> {
  var seats = List<Seat>()
  for party, held in outcome.won {
    if outcome.is_tied[party] { seats.push(Seat { party, held }) }
  }

  seats
}

// Returns the outcome's tie once for each seat that it holds there and not in the other.
fn ties_only_in(outcome: Outcome, other: Outcome) -> List<Holder> {
  tie = tied_bids(outcome)
  shared = if tie == tied_bids(other) { min(outcome.tied_seats, other.tied_seats) } else { 0 }
  List.filled(outcome.tied_seats - shared, Holder.tie(tie))
}

fn find_contest(
  before: Outcome,
  after: Outcome,
  defenders: [Seat],
  challengers: [Seat],
) -> Contest? {
  for defender in defenders {
    for challenger in challengers {
      was = lead(before, defender, challenger) else continue
      now = lead(after, defender, challenger) else continue
      if now >= was { continue }
      if not after.is_qualified[defender.party] { return :threshold(defender.party) }
      if not before.is_qualified[challenger.party] { return :threshold(challenger.party) }
      return :ratio(defender, challenger)
    }
  }

  none
}

// Returns 1 if `a` did better than `b`, -1 if it did worse, and 0 if they tied. If both won or both
// missed out, the outcome doesn't say which was ahead.
fn lead(outcome: Outcome, a: Seat, b: Seat) -> Int? {
  match (status(outcome, a), status(outcome, b)) {
    (:won, :won) | (:out, :out) => none
    (:tied, :tied) => 0
    (:won, _) | (_, :out) => 1
    else => -1
  }
}
