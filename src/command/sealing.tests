// Plans with `--sealed` precincts.
import server/scenarios { run_command }
import ./helpers { output_of, refusal, with_files }
import ./inputs {
  example_counts, example_rules, four_precincts, green_cannot_win_counts, green_cannot_win_rules,
  green_could_win_counts, green_could_win_rules, one_seat, red_wins_ties,
}

test "each call passes over a sealed precinct" with scenarios {
  with_files(example_rules, example_counts, () => {
    expect output_of("--error 0.5 --plan 2 --sealed University") == """
      REPORTED RESULT
      15 seats, 36,919 votes, 11 precincts

      Party       Votes   Share  Seats
      Red        14,060  38.08%      6
      Blue       12,802  34.67%      5
      Yellow      6,423  17.39%      3
      Green       1,849   5.00%      1
      Islanders   1,785   4.83%      0

      RECOUNT PLAN
      Against errors in any 2 precincts.
      Sealed: University

      Call  Precincts  Contest
         1          1  Red seat 6 against Islanders seat 1
         2          1  Green and its 5% threshold
         3          2  Yellow seat 3 against Islanders seat 1

      Recount 9 precincts, with 31,145 votes (84.36%).
      Precinct       Votes  Call
      Ferry Island   2,012     1
      Postal votes   6,595     1
      Docks          3,685     1
      Woodlands      3,886     2
      Castle Hill    3,178     2
      Market Square  3,326     2
      Westfield      3,011     2
      Abbey Road     2,985     2
      Mill Lane      2,467     2

      """
  })
}

test "sealed precincts are named once each, in the order of their rows" with scenarios {
  with_files(red_wins_ties, four_precincts, () => {
    expect output_of("--error 4 --plan 3 --sealed West --sealed East --sealed ' West '") == """
      REPORTED RESULT
      3 seats, 1,210 votes, 4 precincts

      Party  Votes   Share  Seats
      Red      620  51.23%      2
      Blue     590  48.76%      1

      RECOUNT PLAN
      Against errors in any 3 precincts.
      Sealed: East
      Sealed: West

      Call  Precincts  Contest
         1          3  Red seat 2 against Blue seat 2

      Recount 2 precincts, with 500 votes (41.32%).
      Precinct  Votes  Call
      North       300     1
      South       200     1

      """
  })
}

test "it can take several precincts to make up for a sealed one" with scenarios {
  rows = """
    precinct,Red,Blue
    North,125,101
    "Town Hall, Room 2",300,300
    South,100,94
    West,100,100
    Hill,75,75
    """
  with_files(red_wins_ties, rows, () => {
    expect output_of("--error 4 --plan 2 --sealed 'Town Hall, Room 2'") == """
      REPORTED RESULT
      3 seats, 1,370 votes, 5 precincts

      Party  Votes   Share  Seats
      Red      700  51.09%      2
      Blue     670  48.90%      1

      RECOUNT PLAN
      Against errors in any 2 precincts.
      Sealed: Town Hall, Room 2

      Call  Precincts  Contest
         1          2  Red seat 2 against Blue seat 2

      Recount 3 precincts, with 620 votes (45.25%).
      Precinct  Votes  Call
      North       226     1
      South       194     1
      West        200     1

      """
  })
}

test "sealing changes a threshold's list, but not its example" with scenarios {
  with_files(green_could_win_rules, green_could_win_counts, () => {
    expect output_of("--error 2 --plan 3 --sealed North") == """
      REPORTED RESULT
      20 seats, 10,000 votes, 5 precincts

      Party  Votes   Share  Seats
      Red    5,300  53.00%     11
      Blue   4,210  42.10%      9
      Green    490   4.90%      0  below its 5% threshold

      RECOUNT PLAN
      Against errors in any 3 precincts.
      Sealed: North

      Call  Precincts  Contest
         1          3  Green and its 5% threshold

      Recount 3 precincts, with 7,400 votes (74.00%).
      Precinct  Votes  Call
      South     1,930     1
      Hill      1,820     1
      East      3,650     1

      """
    expect output_of("--error 2 --plan 3 --sealed South --replay 1") == """
      precinct,Red,Blue,Green
      North,500,300,100
      East,1960,1568,51
      South,980,784,133
      West,900,700,100
      Hill,882,793,113

      """
  })
}

test "a plan with no calls still names its sealed precincts" with scenarios {
  with_files(green_cannot_win_rules, green_cannot_win_counts, () => {
    expect output_of("--error 5 --plan 5 --sealed South") == """
      REPORTED RESULT
      2 seats, 1,000 votes, 2 precincts

      Party  Votes   Share  Seats
      Red      500  50.00%      1
      Blue     402  40.20%      1
      Green     98   9.80%      0  below its 10% threshold

      RECOUNT PLAN
      Against errors in any 5 precincts.
      Sealed: South

      No errors within the limits can change a seat.

      """
  })
}

test "a plan may need no recount even if every precinct is sealed" with scenarios {
  with_files(one_seat, "precinct,Red,Blue\n-north,11,10\nQuay,12,10", () => {
    plan = output_of("--error 1 --plan 1 --sealed Quay --sealed -north")
    expect plan.contains(" 1 precinct.\nSealed: -north\nSealed: Quay\n\nCall ")
    expect plan.ends_with("\n\nNo recount is needed.\n")
  })
}

test "a plan has no list if a sealed precinct could change a seat whatever is recounted"
    with scenarios {
  with_files(example_rules, example_counts, () => {
    options = "--error 0.5 --plan 2 --sealed 'Ferry Island'"
    expect output_of(options).cut_text("RECOUNT PLAN\n").1 == """
      Against errors in any 2 precincts.
      Sealed: Ferry Island

      Call  Precincts  Contest
         1          1  Red seat 6 against Islanders seat 1
         2          1  Green and its 5% threshold
         3          2  Yellow seat 3 against Islanders seat 1

      Errors in sealed precincts alone can turn call 1.
      Recounting the others can't rule that out, so this plan has no list and confirms nothing.

      """
    expect output_of("{options} --sealed 'Postal votes'").contains(" can turn calls 1, 2, 3.\n")
    expect output_of("{options} --replay 1") == output_of("--error 0.5 --plan 2 --replay 1")
  })
}

test "--sealed needs --plan, and one precinct's whole name" with scenarios {
  with_files(red_wins_ties, four_precincts, () => {
    command = "rules.json counts.csv --error 4"
    for name in ["east", "Eas", "East,West", "", `"East"`] {
      for others in ["", "--sealed West", "--replay 1"] {
        expect run_command("{command} --plan 3 {others} --sealed '{name}'")
          == refusal(2, "--sealed: no precinct is named \"{name}\"")
      }
    }

    expect run_command("{command} --sealed East")
      == refusal(2, "--sealed needs --plan (see --help)")
    expect run_command("--help").stdout.contains("--sealed NAME")
  })
}

test "a sealed name stays on its line, and sends no control characters" with scenarios {
  name = "Qu{each("\u{b}", "\u{c}", "\u{1b}")}ay"
  with_files(one_seat, "precinct,Red,Blue\n\"{name}\",9,1", () => {
    plan = output_of("--error 1 --plan 1 --sealed '{name}'")
    expect not plan.contains(name)
    expect plan.lines().any(line => line.starts_with("Sealed: Qu") and line.ends_with("ay"))
  })
}
