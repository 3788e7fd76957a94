// The errors that mattered most in a trial, which its example shows.
import ./contests { Contest, weights }
import ./election { Election }
import ./miscounts { Miscounts, Trial }

// A count that a trial altered, and how far that pushed a contest toward turning.
pub data Push { precinct: Size, party: Size, reported: Int, drawn: Int, distance: F64 }

// Returns the trial's errors that did the most to turn the contest, with the largest first.
pub fn largest_pushes(
  election: Election,
  contest: Contest,
  miscounts: Miscounts,
  trial: Trial,
  most: Size,
) -> List<Push> {
  var pushes = Pushes { most }
  for party, weight in weights(election.rules, election.outcome, contest) {
    if weight == 0.0 { continue }
    _ = miscounts.draw_column(party, trial.starts[party], (precinct, reported, drawn) => {
      pushes.add(weight, party, precinct, reported, drawn)
    })
  }

  pushes.largest
}

data Pushes { most: Size, largest: List<Push> = [], to_beat: F64 = 0.0 }

inline fn Pushes.add(
  edit self,
  weight: F64,
  party: Size,
  precinct: Size,
  reported: Int,
  drawn: Int,
) {
  distance = weight * F64(drawn - reported)
  if distance <= @to_beat { return }
  place = @largest.partition_point(push => push.distance >= distance)
  @largest.insert(place, Push { precinct, party, reported, drawn, distance })
  @largest.truncate(@most)
  if @largest.size == @most { @to_beat = @largest[@most - 1].distance }
}
