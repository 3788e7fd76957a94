import ./counts_file
import ./miscounts
import ./rules { Party }
import ./samples { dhondt }

// Returns a schedule that draws every count, whether or not it matters.
pub fn every_count(miscounts: Miscounts) -> Schedule {
  totals = miscounts.counts.totals()
  portions = miscounts.counts.columns.map(column => {
    so_far = errors_so_far(column)
    portions_of(so_far, none)[so_far.size - 1]
  })

  Schedule.new(miscounts, Choice.of(dhondt(totals.size, 1), totals, portions, none))
}

// Returns how many of 64 precincts are drawn for each party that has any, and whether there are
// tolerances.
fn drawn(rules: Rules, votes: Str) -> (List<(Size, Size)>, Bool) {
  rows = List.filled_by(64, name => "{name},{votes}\n").join("")
  reported = counts_file.parse("precinct,A,B,C,D\n{rows}", 5) catch _ { panic("it's valid") }
  miscounts = Miscounts.new(reported, 1)
  schedule = Schedules.new(rules, miscounts, 4.0).first
  (schedule.stages.map(stage => (stage.party, stage.precincts)), not schedule.tolerances.is_empty())
}

test "a party is drawn as far as its seats are in doubt" {
  expect drawn(dhondt(4, 1), "1000,100,995,950") == ([(0, 64), (2, 64), (3, 32)], true)
  expect drawn(dhondt(4, 1), "100,1000,100,100") == ([(1, 64)], false)
}

test "every count is drawn if a threshold is in doubt" {
  rules = Rules { ..dhondt(4, 20), parties: List.filled(4, Party { threshold: 100_000 }) }
  expect drawn(rules, "890,100,9,1").0 == [(0, 64), (1, 64), (2, 64), (3, 64)]
}
