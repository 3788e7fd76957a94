// seatstress RULES COUNTS
import cli
import io
import system
import ./calls
import ./counts { Counts }
import ./counts_file
import ./election { Election }
import ./invalid { Invalid }
import ./miscounts { Miscounts }
import ./plan { Plan }
import ./plan_report
import ./quick_counts
import ./replay
import ./rules_file
import ./swings { Limits }
import ./trials { TrialNumber }
import ./trials_report
import ./units { ErrorRate }

// Reruns a seat allocation under small counting errors, to show where a recount could matter.
data Options {
  rules: cli.File,               // JSON with the seats, divisors, thresholds and tie rules
  counts: cli.File,              // CSV with a row for each precinct and a column for each party
  error: ErrorRate?,             // how far a count may be off, where the CSV doesn't say
  trials: TrialNumber = 10_000,  // how many trials to run
  seed: Int = 1,                 // the same seed gives the same trials
  precincts: AtLeastOne = 5,     // how many precincts to list for each close call
  replay: TrialNumber?,          // print this trial's counts as CSV, or with --plan this call's
  plan: AtLeastOne?,             // run no trials, and plan a recount against errors in K precincts
  sealed: List<cli.AnyText>,     // with --plan, a precinct that can't be recounted
}

type AtLeastOne = Int where it >= 1

Options is cli.Cli {
  rules as "RULES",
  counts as "COUNTS",
  error as "--error PERCENT",
  plan as "--plan K",
  sealed as "--sealed NAME"
}

fn read_counts(path: Path, default_rate: ErrorRate?) -> Counts {
  quick_counts.read(path, default_rate) else counts_file.parse(io.read_text(path), default_rate)
}

fn load(options: Options) -> Election {
  reported = read_counts(options.counts.path(), options.error) catch Invalid(e) {
    fail Invalid { message: "{options.counts.text()}: {e.message}" }
  }

  rules = rules_file.parse(io.read_text(options.rules.path()), reported.parties) catch Invalid(e) {
    fail Invalid { message: "{options.rules.text()}: {e.message}" }
  }

  Election.new(reported, rules)
}

data NoSuchCall { number: Int }
data NoSuchPrecinct { name: Text }

// Says for each precinct whether it has one of these names.
fn mark_sealed(reported: Counts, sealed: [cli.AnyText]) -> List<Bool> {
  var is_sealed = List.filled(reported.names.size, false)
  if sealed.is_empty() { return is_sealed }
  for name, position in reported.names.find_all(sealed.map(name => Text(name.text().trim()))) {
    precinct = position else fail NoSuchPrecinct { name }
    is_sealed[precinct] = true
  }

  is_sealed
}

fn run_plan(election: Election, most_wrong: AtLeastOne, options: Options) -> Text {
  is_sealed = mark_sealed(election.counts, options.sealed)
  limits = Limits.new(election)
  number =
    options.replay else return plan_report.write(election, Plan.new(limits, most_wrong, is_sealed))
  shown = calls.shown(limits, most_wrong)
  call = shown.get(number - 1) else fail NoSuchCall { number }
  replay.write(election.counts, calls.example(limits, call))
}

fn run(election: Election, options: Options) -> Text {
  if options.plan is some(most_wrong) { return run_plan(election, most_wrong, options) }

  miscounts = Miscounts.new(election.counts, options.seed)
  if options.replay is some(number) {
    return replay.write(election.counts, miscounts.votes(number))
  }

  tally = trials.run(election, miscounts, options.trials)
  trials_report.write(election, miscounts, tally, options.precincts)
}

fn main() -> u8 {
  options = cli.read<Options>("seatstress") catch e { return cli.report(e) }
  if options.plan is none and not options.sealed.is_empty() {
    return cli.report(cli.invalid("seatstress", "--sealed needs --plan"))
  }

  election = load(options) catch e {
    return match e {
      Invalid(invalid) => io.report(1, "seatstress: {system.unquoted_line(invalid.message)}")
      io.Error(reason) => io.report(2, "seatstress: {reason}")
    }
  }

  output = run(election, options) catch e {
    return match e {
      NoSuchCall(call) => io.report(2, "seatstress: --replay: this plan has no call {call.number}")
      NoSuchPrecinct(precinct) => {
        message = "no precinct is named \"{precinct.name}\""
        io.report(2, "seatstress: --sealed: {system.unquoted_line(message)}")
      }
    }
  }

  io.with_stdout(add => add(output)) catch e {
    return io.report(3, "seatstress: output was lost: {e}")
  }

  0
}
