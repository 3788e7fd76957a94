// Counts what the trials changed.
import ./allocation { Outcome }
import ./changes { Change, Holder, repeats_are_together }

// The best example moves the fewest seats, and is the earliest of those.
pub data Example { seats_moved: Size, trial: Int }
Example is Ordered

// `first` is the earliest trial with a change, and its place among that trial's changes.
pub data Occurrences { trials: Int, example: Example, first: (Int, Int) }

// Every number here is a count of trials.
pub data Tally {
  trials: Int = 0,
  changed: Int = 0,
  tied: Int = 0,
  by_seat: Map<Holder, Int> = Map(),
  by_change: Map<Change, Occurrences> = Map(),
}

// Some trials that have the same outcome: how many there are, and the number of the first.
pub data Alike { trials: Int, first: Int }

// Each thing that a tally counts: a trial, one with a tie, one with any change, one in which a
// holder loses a seat, and one with a certain change.
pub type Event = trial | tie | any_change | loss(Holder) | change(Change)

pub spec fn Tally.count(self, event: Event) -> Int {
  match event {
    :trial => @trials
    :tie => @tied
    :any_change => @changed
    :loss(holder) => @by_seat.get(holder) else 0
    :change(change) => @by_change.get(change)?.trials else 0
  }
}

pub spec fn Event.is_in(self, outcome: Outcome, found: [Change]) -> Bool {
  match self {
    :trial => true
    :tie => outcome.tied_seats > 0
    :any_change => not found.is_empty()
    :loss(holder) => found.any(change => change.from == holder)
    :change(change) => found.has(change)
  }
}

// `found` is how the outcome differs from the reported one.
pub fn Tally.add(edit self, alike: Alike, outcome: Outcome, found: [Change]) {
  proved require repeats_are_together(found)
  claim every event: Event {
    @count(event)
      == (old self).count(event) + if event.is_in(outcome, found) { alike.trials } else { 0 }
  }

  @trials += alike.trials
  if outcome.tied_seats > 0 { @tied += alike.trials }

  // A party can cross its threshold without moving any seat.
  if found.is_empty() { return }
  @changed += alike.trials
  example = Example { seats_moved: found.size, trial: alike.first }
  spec start = self
  for at, change in found {
    invariant every event: Event {
      @count(event)
        == start.count(event)
          + if event is :loss(_) | :change(_) and event.is_in(outcome, found[..at]) {
            alike.trials
          } else {
            0
          }
    }

    // A tie for several seats is listed once for each, but a trial only counts once.
    if at == 0 or change.from != found[at - 1].from { @add_loss(change.from, alike.trials) }
    if at == 0 or change != found[at - 1] {
      @add_change(change, Occurrences { trials: alike.trials, example, first: (alike.first, at) })
    }
  }
}

pub fn Tally.merge(edit self, other: Tally) {
  claim every event: Event {
    @count(event) == (old self).count(event) + other.count(event)
  }

  @trials += other.trials
  @changed += other.changed
  @tied += other.tied
  for seat, trials in other.by_seat {
    invariant every event: Event {
      @count(event)
        == (old self).count(event) + match event {
          :loss(holder) if _rest.has(holder) => 0
          :change(_) => 0
          else => other.count(event)
        }
    }

    @add_loss(seat, trials)
  }

  for change, occurrences in other.by_change {
    invariant every event: Event {
      @count(event)
        == (old self).count(event)
          + if event is :change(later) and _rest.has(later) { 0 } else { other.count(event) }
    }

    @add_change(change, occurrences)
  }
}

fn Tally.add_loss(edit self, holder: Holder, trials: Int) {
  claim every event: Event {
    @count(event) == (old self).count(event) + if event == :loss(holder) { trials } else { 0 }
  }

  @by_seat.get_or_insert(holder, 0) += trials
}

fn Tally.add_change(edit self, change: Change, more: Occurrences) {
  claim every event: Event {
    @count(event)
      == (old self).count(event) + if event == :change(change) { more.trials } else { 0 }
  }

  edit seen = @by_change.get_or_insert(change, Occurrences { ..more, trials: 0 })
  seen.trials += more.trials
  if more.example < seen.example { seen.example = more.example }
  if more.first < seen.first { seen.first = more.first }
}

// Orders the maps as if the trials had been added one by one, since the report lists equally common
// changes that way.
pub fn Tally.put_in_order(edit self) {
  claim every event: Event { @count(event) == (old self).count(event) }

  entries = @by_change.entry_list().sorted_by(entry => entry.value.first)
  prove every change, _ in @by_change {
    any entry in entries { entry.key == change }
  }

  var by_seat = Map<Holder, Int>(), by_change = Map<Change, Occurrences>()
  for at, entry in entries {
    invariant every _, trials in by_seat { trials == 0 }
    invariant every change, seen in by_change { @by_change.get(change) == seen }
    invariant every done in entries[..at] { by_change.has(done.key) }

    by_seat[entry.key.from] = 0
    by_change[entry.key] = entry.value
  }

  // A key keeps the place at which it was first put in.
  for seat, trials in @by_seat {
    invariant every holder: Holder {
      (by_seat.get(holder) else 0) == if _rest.has(holder) { 0 } else { @count(:loss(holder)) }
    }

    by_seat[seat] = trials
  }

  prove every change: Change { by_change.get(change) == @by_change.get(change) }
  (@by_seat, @by_change) = (by_seat, by_change)
}
