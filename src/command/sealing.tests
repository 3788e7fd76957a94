// Plans with `--sealed` precincts.
import server/scenarios { run_command }
import ./helpers { listed_in, output_of, refusal, saved_report, with_files }
import ./inputs {
  example_counts, example_rules, four_precincts, green_cannot_win_counts, green_cannot_win_rules,
  green_could_win_counts, green_could_win_rules, one_seat, red_wins_ties, two_seats,
}

test "each call passes over a sealed precinct" with scenarios {
  with_files(example_rules, example_counts, () => {
    plan = output_of("--error 0.5 --plan 2 --sealed University")
    expect listed_in(plan).has("Mill Lane") and not listed_in(plan).has("University")
    expect plan == saved_report("sealed_is_passed_over.txt")
  })
}

test "sealed precincts are named once each, in the order of their rows" with scenarios {
  with_files(red_wins_ties, four_precincts, () => {
    plan = output_of("--error 4 --plan 3 --sealed West --sealed East --sealed ' West '")
    expect plan.contains("precincts.\nSealed: East\nSealed: West\n\n")
    expect plan == saved_report("sealed_in_row_order.txt")
  })
}

test "it can take several precincts to make up for a sealed one" with scenarios {
  rows = """
    precinct,Red,Blue
    North,125,101
    "Town Hall, Room 2",300,300
    South,100,94
    West,100,100
    Hill,75,75
    """
  with_files(red_wins_ties, rows, () => {
    plan = output_of("--error 4 --plan 2 --sealed 'Town Hall, Room 2'")
    expect listed_in(plan) == ["North", "South", "West"]
    expect plan == saved_report("sealed_takes_several.txt")
  })
}

test "sealing an unlisted precinct keeps the list, and sealing any keeps the example"
    with scenarios {
  with_files(green_could_win_rules, green_could_win_counts, () => {
    plan = output_of("--error 2 --plan 3 --sealed North")
    expect listed_in(plan) == ["South", "Hill", "East"]
    expect plan == saved_report("sealed_was_not_listed.txt")
    expect output_of("--error 2 --plan 3 --sealed South --replay 1") == """
      precinct,Red,Blue,Green
      North,500,300,100
      East,1960,1568,51
      South,980,784,133
      West,900,700,100
      Hill,882,793,113

      """
  })
}

test "a plan with no calls still names its sealed precincts" with scenarios {
  with_files(green_cannot_win_rules, green_cannot_win_counts, () => {
    plan = output_of("--error 5 --plan 5 --sealed South")
    expect plan.contains("Sealed: South\n\nNo errors within the limits can change a seat.")
    expect plan == saved_report("sealed_with_no_calls.txt")
  })
}

test "a plan may need no recount even if every precinct is sealed" with scenarios {
  with_files(one_seat, "precinct,Red,Blue\n-north,11,10\nQuay,12,10", () => {
    plan = output_of("--error 1 --plan 1 --sealed Quay --sealed -north")
    expect plan.contains(" 1 precinct.\nSealed: -north\nSealed: Quay\n\nCall ")
    expect plan.ends_with("\n\nNo recount is needed.\n")
  })
}

test "a plan has no list if a sealed precinct could change a seat whatever is recounted"
    with scenarios {
  with_files(example_rules, example_counts, () => {
    options = "--error 0.5 --plan 2 --sealed 'Ferry Island'"
    expect output_of(options).cut_text("RECOUNT PLAN\n").1 == """
      Against errors in any 2 precincts.
      Sealed: Ferry Island

      Call  Precincts  Contest
         1          1  Red seat 6 against Islanders seat 1
         2          1  Green and its 5% threshold
         3          2  Yellow seat 3 against Islanders seat 1

      Errors in sealed precincts alone can turn call 1.
      Recounting the others can't rule that out, so this plan has no list and confirms nothing.

      """
    expect output_of("{options} --sealed 'Postal votes'").contains(" can turn calls 1, 2, 3.\n")
    expect output_of("{options} --replay 1") == output_of("--error 0.5 --plan 2 --replay 1")
  })
}

test "a plan with no list names each call that its sealed precinct can turn" with scenarios {
  rows = "Postal votes,300,148,147\nNorth,60,30,30\nSouth,40,20,20\n"
  with_files(two_seats, "precinct,Red,Blue,Green\n{rows}", () => {
    plan = output_of("--error 2 --plan 1 --sealed 'Postal votes'")
    expect plan.contains("Errors in sealed precincts alone can turn calls 1, 2.")
    expect plan == saved_report("sealed_blocks_two_calls.txt")
  })
}

test "--sealed needs --plan, and one precinct's whole name" with scenarios {
  with_files(red_wins_ties, four_precincts, () => {
    command = "rules.json counts.csv --error 4"
    for name in ["east", "Eas", "East,West", "", `"East"`] {
      for others in ["", "--sealed West", "--replay 1"] {
        expect run_command("{command} --plan 3 {others} --sealed '{name}'")
          == refusal(2, "--sealed: no precinct is named \"{name}\"")
      }
    }

    expect run_command("{command} --sealed East")
      == refusal(2, "--sealed needs --plan (see --help)")
    expect run_command("--help").stdout.contains("--sealed NAME")
  })
}

test "a sealed name stays on its line, and sends no control characters" with scenarios {
  name = "Qu{each("\u{b}", "\u{c}", "\u{1b}")}ay"
  with_files(one_seat, "precinct,Red,Blue\n\"{name}\",9,1", () => {
    plan = output_of("--error 1 --plan 1 --sealed '{name}'")
    expect not plan.contains(name)
    expect plan.lines().any(line => line.starts_with("Sealed: Qu") and line.ends_with("ay"))
  })
}
