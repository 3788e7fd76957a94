// Counts with a slip are refused, for trials, plans and replays alike.
import server/scenarios { run_command }
import ./helpers { output_of, refusal, saved_report, with_files }
import ./inputs { one_seat }

fn expect_refused(counts: Str, problem: Str) {
  with_files(one_seat, counts, () => {
    for options in ["", "--replay 1", "--plan 2", "--plan 2 --replay 1"] {
      expect run_command("rules.json counts.csv --error 1 {options}")
        == refusal(1, "counts.csv: {problem}")
    }
  })
}

test "a row of totals is refused" with scenarios {
  expect_refused(
    "precinct,A,B\nNorth,100,98\nSouth,100,98\nTotal,200,196\n",
    `line 4: the precinct "Total" looks like a total: remove it, or rename it if it's real`,
  )
}

test "a column of totals is refused" with scenarios {
  expect_refused(
    "precinct,TOTAL_votes,A,B\nNorth,198,100,98\nSouth,198,100,98\n",
    `the party "TOTAL_votes" looks like a total: remove it, or rename it if it's real`,
  )
}

test "a repeated header is refused, even if its parties go by numbers" with scenarios {
  rows = each(
    "precinct,13,45\nNorth,100,90\nprecinct,13,45\nSouth,100,90\n",
    "\u{feff}Precinct,13,45\r\nNorth,100,90\r\n\u{feff}Precinct,13,45\r\nSouth,100,90\r\n",
  )
  expect_refused(
    rows,
    "line 3: this looks like a repeated header: remove it, or rename the precinct if it's real",
  )
}

const has_line_break = "the precinct's cell has a line break in it: look for a stray quote"

test "two stray quotes can't swallow a row" with scenarios {
  expect_refused("precinct,A,B\nNorth,100,90\n\",10,900\n\",100,90\n", "line 3: {has_line_break}")
}

test "a line break in a precinct's name is refused at the line where its row begins"
    with scenarios {
  name = "Qu{each("\n", "\r")}ay"
  expect_refused("precinct,Red,Blue\n\"{name}\",9,1", "line 2: {has_line_break}")
  expect_refused("precinct,\"Red\nList\",Blue\n\n\"{name}\",9,1", "line 4: {has_line_break}")
}

test "a misspelled column of rates is refused" with scenarios {
  expect_refused(
    "precinct,A,B,error percent\nNorth,100,95,5\nSouth,100,95,5\n",
    `the party "error percent" looks like error rates: title it error_percent, or rename it if it's real`,
  )
}

test "a precinct that's repeated in another case is refused" with scenarios {
  expect_refused(
    "precinct,A,B\nNorth,100,98\nSouth,100,98\nsouth,100,98\n",
    `line 4: the precinct "south" is listed twice, first as "South"`,
  )
}

test "names that are only like a slip are counted" with scenarios {
  rows = "precinct,Anti-Terror,Teetotal,Error_Percent\n"
    + "Totalán,100,98,\nPrecinct 7,100,98,1\n\"Error Hill, \"\"B\"\"\",100,98,\n"
  with_files(one_seat, rows, () => {
    plan = output_of("--error 1 --plan 3")
    expect plan.contains("1 seat, 594 votes, 3 precincts")
    expect plan == saved_report("names_like_slips.txt")
  })
}
