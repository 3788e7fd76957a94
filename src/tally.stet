// Counts what the trials changed.
import ./allocation { Outcome }
import ./changes { Change, Holder }

// The best example moves the fewest seats, and is the earliest of those.
pub data Example { seats_moved: Size, trial: Int }
Example is Ordered

// `first` is the earliest trial with a change, and its place among that trial's changes.
pub data Occurrences { trials: Int, example: Example, first: (Int, Int) }

// Every number here is a count of trials.
pub data Tally {
  trials: Int = 0,
  changed: Int = 0,
  tied: Int = 0,
  by_seat: Map<Holder, Int> = Map(),
  by_change: Map<Change, Occurrences> = Map(),
}

// Some trials that have the same outcome: how many there are, and the number of the first.
pub data Alike { trials: Int, first: Int }

// `found` is how the outcome differs from the reported one.
pub fn Tally.add(edit self, alike: Alike, outcome: Outcome, take found: List<Change>) {
  @trials += alike.trials
  if outcome.tied_seats > 0 { @tied += alike.trials }

  // A party can cross its threshold without moving any seat.
  if found.is_empty() { return }
  @changed += alike.trials
  example = Example { seats_moved: found.size, trial: alike.first }

  // A tie for several seats is listed once for each, but a trial only counts once.
  found.dedup()
  for at, change in found {
    if at == 0 or change.from != found[at - 1].from {
      @by_seat.get_or_insert(change.from, 0) += alike.trials
    }

    @add_change(change, Occurrences { trials: alike.trials, example, first: (alike.first, at) })
  }
}

pub fn Tally.merge(edit self, other: Tally) {
  @trials += other.trials
  @changed += other.changed
  @tied += other.tied
  for seat, trials in other.by_seat { @by_seat.get_or_insert(seat, 0) += trials }
  for change, occurrences in other.by_change { @add_change(change, occurrences) }
}

fn Tally.add_change(edit self, change: Change, more: Occurrences) {
  edit seen = @by_change.get_or_insert(change, Occurrences { ..more, trials: 0 })
  seen.trials += more.trials
  if more.example < seen.example { seen.example = more.example }
  if more.first < seen.first { seen.first = more.first }
}

// Orders the maps as if the trials had been added one by one, since the report lists equally common
// changes that way.
pub fn Tally.put_in_order(edit self) {
  var by_seat = Map<Holder, Int>(), by_change = Map<Change, Occurrences>()
  for entry in @by_change.entry_list().sorted_by(entry => entry.value.first) {
    by_seat[entry.key.from] =
      @by_seat.get(entry.key.from) else panic("a change counts for its seat")
    by_change[entry.key] = entry.value
  }

  (@by_seat, @by_change) = (by_seat, by_change)
}
