// The trials' report, and replaying a trial.
import server/scenarios { run_command, write_file }
import ./helpers { output_of, refusal, saved_report, with_files }
import ./inputs { example_counts, example_rules, one_seat, one_seat_at_40_percent, three_seats }

const example_report: [u8] = embed "../../example/report.txt"

test "the example gives its report" with scenarios {
  with_files(example_rules, example_counts, () => {
    expect output_of("--error 0.5 --trials 2000").bytes == example_report
  })
}

test "a tie in the reported counts is reported, with or without errors" with scenarios {
  with_files(one_seat, "precinct,Red,Blue,Green\nQuay,7,7,7", () => {
    expect output_of("--error 0 --trials 20") == """
      REPORTED RESULT
      1 seat, 21 votes, 1 precinct

      Party  Votes   Share  Seats
      Red        7  33.33%      0  tied for one more
      Blue       7  33.33%      0  tied for one more
      Green      7  33.33%      0  tied for one more

      Unsettled tie: the rules can't decide between Red, Blue and Green for 1 seat.

      TRIALS
      20 trials with seed 1. No seat changed in any of them.
      A tie that the rules can't settle came up in 20 trials (100.00%).

      """
    expect output_of("--error 10 --trials 20").contains("FRAGILE SEATS\nSeat")
  })
}

test "a tie for several seats names just the parties that are level" with scenarios {
  rows = "precinct,Red,Blue,Green,Pink\nNorth,120,30,60,0\nSouth,80,70,40,0\n"
  with_files(three_seats, rows, () => {
    report = output_of("--error 0")
    expect report.contains("the rules can't decide between Red, Blue and Green for 2 seats.")
    expect report == saved_report("tie_for_two_seats.txt")
  })
}

test "a party below its threshold is marked" with scenarios {
  with_files(
    `{"seats": 50, "divisors": "dhondt", "threshold_percent": 10}`,
    "precinct,Red,Blue\nQuay,91,9",
    () => {
      expect output_of("--error 0 --trials 1")
        .contains("Blue       9   9.00%      0  below its 10% threshold\n")
    },
  )
}

test "a party that qualifies in a trial can take a seat" with scenarios {
  rules = `{"seats": 10, "divisors": "sainte_lague", "threshold_percent": 10}`
  with_files(rules, "precinct,Red,Blue,Green\nNorth,300,200,30\nSouth,210,192,68\n", () => {
    report = output_of("--error 3 --trials 100")
    expect report.contains("Green would qualify with 3 more votes.")
    expect report.contains("Red seat 6 -> Green seat 1, in 15 trials")
    expect report == saved_report("party_qualifies.txt")
  })
}

test "a trial in which no party qualifies leaves its seat empty" with scenarios {
  with_files(one_seat_at_40_percent, "precinct,Red,Blue,Green\nNorth,402,300,298\n", () => {
    report = output_of("--error 2 --trials 100")
    expect report.contains("Red seat 1 -> nobody, as no party qualifies, in 28 trials")
    expect report == saved_report("seat_left_empty.txt")
  })
}

test "a name can't send control characters to the terminal" with scenarios {
  with_files(one_seat, "precinct,R\u{1b}ed,B\u{1b}lue\nQu\u{1b}ay,7,7", () => {
    expect not output_of("--error 50 --trials 20").contains("\u{1b}")
    expect not output_of("--error 50 --plan 1").contains("\u{1b}")
  })
}

test "replaying an example gives counts with that example's result" with scenarios {
  with_files(example_rules, example_counts, () => {
    // The example's report shows Green going from 1,849 votes and a seat to 1,839 and none.
    write_file("counts.csv", output_of("--error 0.5 --replay 8"))
    expect output_of("--error 0 --trials 1").contains("Green       1,839   4.97%      0  below")
  })
}

test "a replay has the names first and no rates, wherever the file had them" with scenarios {
  rows = "1000,,800,\"Mill, East\"\r\n500,0,700, Quay \r\n0,50,40,Hill\r\n"
  with_files(three_seats, "Red,error_percent,Blue,Precinct\r\n{rows}", () => {
    expect output_of("--error 1 --seed 7 --replay 3")
      == "precinct,Red,Blue\n\"Mill, East\",994,803\nQuay,500,700\nHill,0,42\n"
  })
}

test "a replay with too many votes is printed, but refused when it's read back" with scenarios {
  with_files(one_seat, "precinct,Large,Small\nNorth,1999999990,1", () => {
    replay = output_of("--error 100 --replay 40")
    expect replay == "precinct,Large,Small\nNorth,3280959208,1\n"
    write_file("counts.csv", replay)
    expect run_command("rules.json counts.csv --error 0") == refusal(
      1,
      "counts.csv: line 2: the votes for Large must be a whole number from 0 to 2,000,000,000, not \"3280959208\"",
    )
  })
}
