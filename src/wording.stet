// How every report words a party, a seat, a contest or a number.
import printf
import ./allocation { Seat }
import ./contests { Contest }
import ./election { Election }
import ./units { Percent }

pub fn party_name(election: Election, party: Size) -> Text {
  printf.replace_control_chars(election.counts.parties[party])
}

pub fn seat_name(election: Election, seat: Seat) -> Text {
  "{party_name(election, seat.party)} seat {seat.held + 1}"
}

pub fn contest_name(election: Election, contest: Contest) -> Text {
  match contest {
    :ratio(defender, challenger) =>
      "{seat_name(election, defender)} against {seat_name(election, challenger)}"
    :threshold(party) => "{party_name(election, party)} and {its_threshold(election, party)}"
  }
}

pub fn tied_parties(election: Election, seats: [Seat]) -> Text {
  names = seats.map(seat => party_name(election, seat.party))
  "{names[..names.size - 1].join(", ")} and {names[names.size - 1]}"
}

pub fn its_threshold(election: Election, party: Size) -> Text {
  "its {Percent.units(election.rules.parties[party].threshold).text().without_trailing_zeros()}% threshold"
}

pub fn counted(count: Int, noun: Str) -> Text {
  "{count.with_commas()} {noun}{if count == 1 { "" } else { "s" }}"
}

// This rounds down, so a party that's just under 5% is never shown as having it.
pub fn share(part: Int, whole: Int) -> Text {
  hundredths = part * 10_000 / whole
  if hundredths == 0 and part > 0 {
    "<0.01%"
  } else {
    "{hundredths / 100}.{(hundredths % 100).zero_pad(2)}%"
  }
}
