// Shows that the seats lost and gained always pair up, and that some contest always turned.
part of changes

spec fn is_distinct(seats: [Seat]) -> Bool {
  every later in 0..seats.size {
    every at in 0..later { seats[at] != seats[later] }
  }
}

// How many seats the first `parties` have in one list, beyond what each has in the other.
spec fn surplus(won: [Size], other: [Size], parties: Int) -> Int {
  claim result >= 0

  if parties <= 0 or parties > won.size or parties > other.size { return 0 }
  surplus(won, other, parties - 1) + max(won[parties - 1] - other[parties - 1], 0)
}

proof fn surpluses_differ(won: [Size], other: [Size], parties: Int) {
  require 0 <= parties <= won.size, won.size == other.size
  claim surplus(won, other, parties) - surplus(other, won, parties)
    == won[..parties].sum() - other[..parties].sum()
  claim (surplus(won, other, parties) == 0)
    == every party in 0..parties { won[party] <= other[party] }

  if parties > 0 { surpluses_differ(won, other, parties - 1) }
}

spec fn tie_among(outcome: Outcome, parties: Int) -> [Seat] {
  claim result.size <= max(parties, 0)

  if parties <= 0 or parties > outcome.won.size or parties > outcome.is_tied.size { return [] }
  party = parties - 1
  tie_among(outcome, party)
    + if outcome.is_tied[party] { [Seat { party, held: outcome.won[party] }] } else { [] }
}

pub spec fn tie_of(outcome: Outcome) -> [Seat] { tie_among(outcome, outcome.won.size) }

proof fn lists_tie(outcome: Outcome, parties: Int) {
  require 0 <= parties <= outcome.won.size, outcome.is_tied.size == outcome.won.size
  claim every seat: Seat {
    tie_among(outcome, parties).has(seat)
      == (seat.party < parties
        and outcome.is_tied[seat.party]
        and seat.held == outcome.won[seat.party])
  }

  if parties > 0 { lists_tie(outcome, parties - 1) }
}

// A tie between other parties, or for other seats of theirs, is another tie.
pub spec fn tied_seats_only_in(outcome: Outcome, other: Outcome) -> Int {
  if tie_of(outcome) != tie_of(other) { return outcome.tied_seats }
  max(outcome.tied_seats - other.tied_seats, 0)
}

spec fn seats_moved(outcome: Outcome, other: Outcome) -> Int {
  surplus(outcome.won, other.won, outcome.won.size) + tied_seats_only_in(outcome, other)
}

spec fn are_real(rules: Rules, seats: [Seat]) -> Bool {
  every seat in seats {
    seat.party < rules.parties.size and seat.held < rules.divisors.size
  }
}

spec fn are_seats_only_in(outcome: Outcome, other: Outcome, seats: [Seat]) -> Bool {
  opaque

  is_distinct(seats)
    and seats.size == surplus(outcome.won, other.won, outcome.won.size)
    and every seat: Seat {
      seats.has(seat) == holds_only_in(outcome, other, :party(seat))
    }
}

spec fn are_ties_only_in(outcome: Outcome, other: Outcome, ties: [Holder]) -> Bool {
  ties.size == tied_seats_only_in(outcome, other)
    and every holder in ties { holder is :tie(seats) and seats == tie_of(outcome) }
}

// The list has a holder for each seat that's only in `outcome`. Only a tie is repeated, in one run.
spec fn are_holders(outcome: Outcome, other: Outcome, holders: [Holder]) -> Bool {
  opaque

  holders.size == seats_moved(outcome, other)
    and (every holder: Holder { holders.has(holder) == holds_only_in(outcome, other, holder) })
    and every later in 0..holders.size {
      every at in 0..later {
        if holders[at] == holders[later] { holders[later - 1] == holders[later] }
      }
    }
}

proof fn join_holders(
  outcome: Outcome,
  other: Outcome,
  listed: [Seat],
  sorted: [Seat],
  parties: [Holder],
  ties: [Holder],
) {
  require are_seats_only_in(outcome, other, listed), is_permutation(sorted, listed)
  require parties.size == sorted.size, every at, seat in sorted { parties[at] == :party(seat) }
  require are_ties_only_in(outcome, other, ties)
  claim are_holders(outcome, other, ties + parties) and are_holders(outcome, other, parties + ties)

  prove every holder: Holder {
    ties.has(holder) == (holder is :tie(_) and holds_only_in(outcome, other, holder))
  }
}

// So a change, or its seat, is new to the list if it differs from the one before.
pub spec fn repeats_are_together(changes: [Change]) -> Bool {
  every later in 0..changes.size {
    every at in 0..later {
      (changes[at] != changes[later] or changes[later - 1] == changes[later])
        and (changes[at].from != changes[later].from
          or changes[later - 1].from == changes[later].from)
    }
  }
}

// Each change so far is from its giver to its taker, and is the one before it if those are the
// same.
spec fn are_paired(givers: [Holder], takers: [Holder], found: [Change]) -> Bool {
  found.size <= givers.size
    and found.size <= takers.size
    and (every at, change in found { change.from == givers[at] and change.to == takers[at] })
    and every at in 1..found.size {
      if givers[at - 1] == givers[at] and takers[at - 1] == takers[at] {
        found[at - 1] == found[at]
      }
    }
}

proof fn seats_balance(rules: Rules, before: Outcome, after: Outcome) {
  require before.adds_up(rules), after.adds_up(rules), before.is_qualified.has(true)
  claim seats_moved(before, after) - seats_moved(after, before)
    == if after.is_qualified.has(true) { 0 } else { rules.divisors.size }
  claim after.is_qualified.has(true) or seats_moved(after, before) == 0
  claim (seats_moved(before, after) == 0) == has_same_seats(before, after)

  surpluses_differ(before.won, after.won, before.won.size)
  surpluses_differ(after.won, before.won, before.won.size)
  lists_tie(before, before.won.size)
  lists_tie(after, after.won.size)
}

spec fn has_parties(outcome: Outcome, seats: [Seat]) -> Bool {
  outcome.is_tied.size == outcome.won.size
    and outcome.is_qualified.size == outcome.won.size
    and every seat in seats { seat.party < outcome.won.size }
}

spec fn is_overtaken(before: Outcome, after: Outcome, defender: Seat, challenger: Seat) -> Bool {
  require has_parties(before, [defender, challenger]), has_parties(after, [defender, challenger])

  lead(before, defender, challenger) is some(was)
    and lead(after, defender, challenger) is some(now)
    and now < was
}

spec fn Holder.stands_for(self) -> [Seat] {
  match self {
    :party(seat) => [seat]
    :tie(seats) => seats
    :nobody => []
  }
}

proof fn finds_seats(rules: Rules, outcome: Outcome, other: Outcome, holder: Holder) {
  require outcome.adds_up(rules), other.adds_up(rules), holds_only_in(outcome, other, holder)
  claim holder.stands_for().size > 0
  claim every seat in holder.stands_for() { seat.party < rules.parties.size }

  lists_tie(outcome, outcome.won.size)
  if holder is :tie(_) and outcome.is_tied.find(true) is some(party) {
    prove tie_of(outcome).has(Seat { party, held: outcome.won[party] })
  }
}

// The seat is won only in `outcome`, or is in a tie that has a seat only there.
spec fn is_moved(outcome: Outcome, other: Outcome, seat: Seat) -> Bool {
  holds_only_in(outcome, other, :party(seat))
    or (tied_seats_only_in(outcome, other) > 0 and tie_of(outcome).has(seat))
}

proof fn lists_moved_seats(
  rules: Rules,
  outcome: Outcome,
  other: Outcome,
  holders: [Holder],
  seats: [Seat],
) {
  require outcome.adds_up(rules), other.adds_up(rules), are_holders(outcome, other, holders)
  require every seat: Seat {
    seats.has(seat) == any holder in holders { holder.stands_for().has(seat) }
  }

  claim every seat in seats { seat.party < rules.parties.size }
  claim every seat: Seat {
    if is_moved(outcome, other, seat) { seats.has(seat) }
  }

  prove every holder in holders {
    every seat in holder.stands_for() { seat.party < rules.parties.size }
  } by {
    finds_seats(rules, outcome, other, holder)
  }

  prove every seat: Seat {
    if is_moved(outcome, other, seat) { seats.has(seat) }
  } by {
    if is_moved(outcome, other, seat) and not holds_only_in(outcome, other, :party(seat)) {
      prove holders.has(:tie(tie_of(outcome)))
    }
  }
}

spec fn next_seat(outcome: Outcome, party: Int) -> Seat {
  require 0 <= party < outcome.won.size, party < 1 << 48

  Seat { party, held: outcome.won[party] }
}

// More parties are tied than there are seats for, so they can't all have one in another outcome.
proof fn one_stays_out(rules: Rules, outcome: Outcome, other: Outcome) {
  require outcome.adds_up(rules), other.adds_up(rules), outcome.tied_seats > 0
  require every party, won in outcome.won { won <= other.won[party] }
  claim any party, won in outcome.won { outcome.is_tied[party] and won == other.won[party] }
}

spec fn has_turned(before: Outcome, after: Outcome, defender: Seat, challenger: Seat) -> Bool {
  is_moved(before, after, defender)
    and is_moved(after, before, challenger)
    and has_parties(before, [defender, challenger])
    and has_parties(after, [defender, challenger])
    and is_overtaken(before, after, defender, challenger)
}

proof fn some_bid_overtakes(rules: Rules, before: Outcome, after: Outcome) {
  require before.adds_up(rules), after.adds_up(rules), seats_moved(before, after) > 0
  require before.is_qualified.has(true), after.is_qualified.has(true)
  claim any defender: Seat {
    any challenger: Seat { has_turned(before, after, defender, challenger) }
  }

  spec parties = range_list(0, rules.parties.size)
  spec loser = parties.first_where(party => before.won[party] > after.won[party])
  spec gainer = parties.first_where(party => before.won[party] < after.won[party])
  seats_balance(rules, before, after)
  surpluses_differ(before.won, after.won, before.won.size)
  surpluses_differ(after.won, before.won, before.won.size)
  lists_tie(before, before.won.size)
  lists_tie(after, after.won.size)

  // A lost seat is overtaken by a gained one. If there's none of either, a tied bid stands in.
  match (loser, gainer) {
    (some(lost), some(gained)) => {
      prove has_turned(before, after, next_seat(after, lost), next_seat(before, gained))
    }
    (some(lost), none) => {
      one_stays_out(rules, after, before)
      prove every party in parties {
        if after.is_tied[party] and after.won[party] == before.won[party] {
          has_turned(before, after, next_seat(after, lost), next_seat(after, party))
        }
      }
    }
    (none, some(gained)) => {
      one_stays_out(rules, before, after)
      prove every party in parties {
        if before.is_tied[party] and after.won[party] == before.won[party] {
          has_turned(before, after, next_seat(before, party), next_seat(before, gained))
        }
      }
    }
    (none, none) => {
      prove before.won == after.won and before.is_tied != after.is_tied
      prove every left in parties {
        every joined in parties {
          if before.is_tied[left]
              and after.is_tied[joined]
              and not (after.is_tied[left] and before.is_tied[joined]) {
            has_turned(before, after, next_seat(before, left), next_seat(after, joined))
          }
        }
      }
    }
  }
}
