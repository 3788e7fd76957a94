import random
import ./header { name_title }
import ./replay
import ./units { Votes }

fn Counts.precincts(self) -> List<Precinct> {
  List.filled_by(@names.size, precinct => Precinct {
    name: @names.at(precinct),
    votes: @columns.map(column => column.at(precinct).count()),
    error_rate: @columns[0].at(precinct).rate(),
  })
}

test "it reads parties, precincts and error rates" {
  counts =
    parse("Precinct, Red,error_percent,Blue\r\n\"Mill, East\",10,2.5, 20\r\nQuay,1,,0\r\n", 0.5)
  expect counts.parties == ["Red", "Blue"]
  expect counts.precincts() == [
    Precinct { name: "Mill, East", votes: [10, 20], error_rate: 2.5 },
    Precinct { name: "Quay", votes: [1, 0], error_rate: 0.5 },
  ]
  expect counts.totals() == [11, 20]
}

test "a default rate isn't needed if every precinct has its own" {
  expect parse("precinct,Red,error_percent\nQuay,1,0\n", none).precincts()[0].error_rate == 0
  expect parse("precinct,Red,error_percent\nQuay,1,0\nMill,1,\n", none) fails Invalid {
    message: "line 3: no error rate: give --error, or an error_percent",
  }
}

test "it keeps the name of each of many precincts" {
  names = List.filled_by(300, precinct => "Précinct {precinct}")
  counts = parse("precinct,Red\n" + names.map(name => "{name},1\n").join(""), 1)
  expect counts.precincts().map(precinct => precinct.name) == names
}

fn problem(text: Str) -> Text {
  _ = parse(text, 1) catch e { return e.message }
  "none"
}

test problem {
  ""                                => "the header has no \"precinct\" column"
  "Red,Blue\n1,2"                   => "the header has no \"precinct\" column"
  "precinct,error_percent\nA,1"     => "the header names no party"
  "precinct,Red,\nA,1,2"            => "column 3 has no name"
  "precinct,Red"                    => "there are no precincts"
  "precinct,Red\n ,1"               => "line 2: the precinct has no name"
  "precinct,Red\nA,1\nA ,2"         => "line 3: the precinct \"A\" is listed twice"
  "precinct,Red\nA,1999999999\nB,1" => "none"
  "precinct,Red\nA,2000000000\nB,1" => "line 3: there are more than 2,000,000,000 votes in all"
  "precinct,Red,Red \nA,1,2"        => "two columns have the same name, on line 1"
  "precinct,Red,Blue\nA,1"          => "a row has a different number of cells than the header, on line 2"
}

test "a precinct that's repeated in another spelling is counted twice" {
  other = each("Mill  Lane", "Mill\u{a0}Lane", "Mill Lane\u{a0}")
  expect parse("precinct,Red\nMill Lane,10\n{other},10", 1).totals() == [20]
}

test "a second column of names or rates isn't taken for a party" {
  expect problem("precinct,Red,error_percent,Error_Percent\nA,20,1,30")
    == "the header has two \"error_percent\" columns"
  expect problem("Precinct,Red,PRECINCT\nMill,20,30") == "the header has two \"precinct\" columns"
}

test "a count has to be a whole number in range" {
  cell = each("", "-1", "1.5", "1 000", "2000000001", "99999999999999999999")
  expect problem("precinct,Red\nA,{cell}")
    == "line 2: the votes for Red must be a whole number from 0 to 2,000,000,000, not \"{cell}\""
}

test "an error rate has to be a percentage, and is never rounded" {
  cell = each("-1", "100.0001", "0.00001", "1%")
  expect problem("precinct,Red,error_percent\nA,1,{cell}")
    == "line 2: error_percent must be 0 to 100, with up to 4 decimal places"
}

// Titles and names that are easy to mistake for something else, or that have to be quoted.
const odd_names: List<Text> = [
  "precinct",
  "Precinct ",
  "error_percent",
  "ERROR_PERCENT",
  "Red",
  " red",
  "7",
  "=A1",
  "\u{feff}é",
  "Mill, \"East\"",
  "two\r\nlines",
  " \u{feff}precinct",
  "\u{feff}Total",
  "\u{feff}error",
]

test "whatever is read can be written for a replay, and read back the same" (seed: Int) {
  var rng = random.new(seed), writer = csv.Writer.for_programs(',', line_ending: :lf)
  var titles = List.filled_by(rng.between(1, 4), _ => odd_names[rng.below(odd_names.size)])
  name_at = rng.below(titles.size + 1)
  titles.insert(name_at, name_title)
  for title in titles { writer.write_cell(title) }
  writer.end_row()
  for _ in 0..rng.between(1, 3) {
    name = odd_names[rng.below(odd_names.size)]
    for at in 0..titles.size {
      writer.write_cell(if at == name_at { name } else { "{rng.below(100)}" })
    }

    writer.end_row()
  }

  counts = parse(writer.take_text(), 1) catch _ { return }
  rows = counts.precincts()
  votes = List.filled_by(counts.parties.size, party => rows.map(row => Votes(row.votes[party])))
  replayed = parse(replay.write(counts, votes), 0)
  expect replayed.parties == counts.parties
  expect replayed.precincts() == rows.map(row => Precinct { ..row, error_rate: 0 })
}
