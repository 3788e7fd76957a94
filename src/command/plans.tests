// `--plan`, and replaying one of its calls.
import server/scenarios { run_command, write_file }
import ./helpers { listed_in, output_of, refusal, saved_report, with_files }
import ./inputs {
  example_counts, example_rules, four_precincts, green_cannot_win_counts, green_cannot_win_rules,
  green_could_win_counts, green_could_win_rules, one_seat, one_seat_at_40_percent, red_wins_ties,
  three_seats,
}

const example_plan: [u8] = embed "../../example/plan.txt"

test "the example gives its plan" with scenarios {
  with_files(example_rules, example_counts, () => {
    expect output_of("--error 0.5 --plan 2").bytes == example_plan
  })
}

test "a plan shows its closest call even if no recount is needed" with scenarios {
  with_files(three_seats, four_precincts, () => {
    plan = output_of("--error 4 --plan 1")
    expect plan.contains("2  Red seat 2 against Blue seat 2\n\nNo recount is needed.")
    expect plan == saved_report("plan_needs_no_recount.txt")
  })
}

test "a plan goes by the tie rules, and not by the trials' options" with scenarios {
  with_files(red_wins_ties, four_precincts, () => {
    plan = output_of("--error 4 --plan 3 --trials 7 --seed 9 --precincts 1")
    expect plan.contains("3  Red seat 2 against Blue seat 2")
    expect listed_in(plan) == ["East", "West"]
    expect plan == saved_report("plan_with_tie_order.txt")
  })
}

test "a plan has no calls if the party that could qualify would win nothing" with scenarios {
  with_files(green_cannot_win_rules, green_cannot_win_counts, () => {
    plan = output_of("--error 5 --plan 5")
    expect plan.contains("No errors within the limits can change a seat.")
    expect plan == saved_report("plan_with_no_calls.txt")
  })
}

test "a plan guards a reported tie from both sides" with scenarios {
  rules = `{"seats": 2, "divisors": "dhondt"}`
  rows = """
    precinct,Red,Blue,Green,error_percent
    North,40,20,5,
    East,100,30,5,0
    South,0,0,10,
    West,20,30,0,
    Hill,40,20,0,
    """
  with_files(rules, rows, () => {
    plan = output_of("--error 10 --plan 1")
    expect plan.contains("1  Red seat 2 against Blue seat 1")
    expect plan.contains("1  Blue seat 1 against Red seat 2")
    expect plan == saved_report("plan_for_tie.txt")
  })
}

test "a plan guards against a party that could qualify" with scenarios {
  with_files(green_could_win_rules, green_could_win_counts, () => {
    plan = output_of("--error 2 --plan 3")
    expect plan.contains("3  Green and its 5% threshold")
    expect listed_in(plan) == ["South", "Hill", "East"]
    expect plan == saved_report("plan_for_threshold.txt")
    expect output_of("--error 2 --plan 2 --replay 1") == """
      precinct,Red,Blue,Green
      North,500,300,100
      East,1960,1568,51
      South,980,784,133
      West,900,700,100
      Hill,882,793,113

      """
  })
}

test "a recounted precinct with a rate of 0 is left out of the next plan" with scenarios {
  rows = "North,150,150,\nEast,200,180,0\nSouth,100,100,\nWest,170,160,0\n"
  with_files(red_wins_ties, "precinct,Red,Blue,error_percent\n{rows}", () => {
    expect output_of("--error 4 --plan 3")
      .ends_with("\n\nNo errors within the limits can change a seat.\n")
  })
}

test "there's no plan if no party qualifies, even though one could" with scenarios {
  with_files(one_seat_at_40_percent, "precinct,Red,Blue,Green\nNorth,399,301,300\n", () => {
    expect run_command("rules.json counts.csv --error 2 --plan 1")
      == refusal(1, "no party qualifies for a seat, so there's no result to test")
  })
}

test "--plan takes any whole number from 1 up" with scenarios {
  with_files(one_seat, "precinct,Red,Blue\nQuay,8,7", () => {
    expect output_of("--error 1 --plan {Int.max_value()}")
      .contains("Against errors in any 9,223,372,036,854,775,807 precincts.\n")
    for wrong in ["0", "-1", "1.5", "all"] {
      run = run_command("rules.json counts.csv --error 1 --plan {wrong}")
      expect run.exit_code == 2 and run.stdout == "" and run.stderr.contains("--plan")
    }
  })
}

test "a plan's example between seats moves only those two parties, and turns the seat"
    with scenarios {
  with_files(example_rules, example_counts, () => {
    replay = output_of("--error 0.5 --plan 2 --replay 1 --trials 7 --seed 9")
    expect replay.contains("\nDocks,2210,870,330,214,61\nFerry Island,187,240,75,31,1486\n")
    write_file("counts.csv", replay)
    expect output_of("--error 0 --plan 1").contains("\nIslanders   1,793   4.85%      1\n")
  })
}

test "only a call that the plan shows can be replayed" with scenarios {
  with_files(three_seats, four_precincts, () => {
    expect run_command("rules.json counts.csv --error 4 --plan 1 --replay 2")
      == refusal(2, "--replay: this plan has no call 2")
    expect run_command("rules.json counts.csv --error 0 --plan 1 --replay 1")
      == refusal(2, "--replay: this plan has no call 1")
    zero = run_command("rules.json counts.csv --error 4 --plan 1 --replay 0")
    expect zero.exit_code == 2 and zero.stderr.contains("--replay")
  })
}
