// The reported precinct counts, and the CSV that holds them.
import csv
import ./column { Column, Kind }
import ./invalid { Invalid }
import ./names { Names }
import ./slips
import ./units { Count, ErrorRate, Percent, Votes, max_reported_votes }

// `votes` has an item for each party.
data Precinct { name: Text, votes: List<Count>, error_rate: ErrorRate }

// All the votes together are at most `max_reported_votes`.
pub type Counts {
  pub readonly parties: List<Text>,
  pub readonly columns: List<Column>,
  pub readonly names: Names,
  total: Int = 0,
}
  claim every column in @columns { column.entries().size == @names.size }
  claim @total == @columns.sum(column => column.total) and @total <= max_reported_votes

const name_column = "precinct"
const rate_column = "error_percent"
const like_a_total = "looks like a total: remove it, or rename it if it's real"
const like_rates = "looks like error rates: title it error_percent, or rename it if it's real"

pub fn Counts.new(take parties: List<Text>) -> Counts {
  proved require every party in parties { not slips.is_total(party) and not slips.is_rate(party) }
  claim result.parties == parties and result.columns.size == parties.size and result.names.size == 0

  Counts { columns: parties.map(_ => Column.new()), names: Names.new(), parties }
}

// Returns false, and adds nothing, if there would be too many votes in all.
pub fn Counts.add(edit self, name: Str, votes: [Count], rate: ErrorRate) -> Bool {
  require votes.size == @columns.size
  proved require not slips.is_total(name), not slips.is_header(name)
  claim result == (old @total + votes.sum() <= max_reported_votes)
  claim @parties == old @parties and @columns.size == old @columns.size

  // Each party's column gets its count, and keeps those that it had.
  claim every party in 0..votes.size {
    @columns[party].entries()
      == (old @columns)[party].entries() + if result { [Kind.new(votes[party], rate)] } else { [] }
  }

  total = @total + votes.sum()
  if total > max_reported_votes { return false }
  for party, count in votes {
    invariant @columns.size == votes.size
    invariant @columns.sum(column => column.total) == @total + votes[..party].sum()
    invariant every done in 0..party {
      @columns[done].entries() == (old @columns)[done].entries() + [Kind.new(votes[done], rate)]
    }

    invariant every later in party..votes.size {
      @columns[later].entries() == (old @columns)[later].entries()
    }

    @columns[party].push(Kind.new(count, rate))
  }

  @names.push(name)
  @total = total
  true
}

pub fn Counts.totals(self) -> List<Votes> {
  claim result.size == @columns.size
  claim every party, column in @columns {
    result[party] == column.entries().sum(kind => kind.count())
  }

  @columns.map(column => Votes(column.total))
}

// Writes these parties and precincts as CSV, with `votes[party][precinct]` as their counts.
pub fn Counts.csv_with(self, votes: [List<Votes>]) -> Text {
  var writer = csv.Writer.for_programs(',', line_ending: :lf)
  writer.write_cell(name_column)
  for party in @parties { writer.write_cell(party) }
  writer.end_row()
  var precinct = 0
  @names.each(name => {
    writer.write_cell(name)
    for column in votes { writer.write_cell("{column[precinct]}") }
    writer.end_row()
    precinct += 1
  })

  writer.take_text()
}

// `default_rate` is for the precincts that have no error rate of their own.
pub fn parse(text: Str, default_rate: ErrorRate?) -> Counts {
  read_rows(text, default_rate) catch csv.ParseError(e) { fail Invalid { message: "{e}" } }
}

fn read_rows(text: Str, default_rate: ErrorRate?) -> Counts {
  var reader = csv.named_reader(text, ',')
  columns = read_header(edit reader)
  var counts = Counts.new(columns.parties.map(column => reader.names[column]))
  var positions = Map<Text, Size>()  // by each precinct's name in lowercase
  while reader.next() {
    precinct = read_precinct(reader, columns, default_rate)
    lowercase = precinct.name.lower_ascii()
    if positions.get(lowercase) is some(earlier) {
      fail invalid_row(reader, listed_twice(precinct.name, counts.names.at(earlier)))
    }

    positions[lowercase] = counts.names.size
    if not counts.add(precinct.name, precinct.votes, precinct.error_rate) {
      fail invalid_row(
        reader,
        "there are more than {max_reported_votes.with_commas()} votes in all",
      )
    }
  }

  if positions.is_empty() { fail Invalid { message: "there are no precincts" } }
  counts
}

fn listed_twice(name: Str, earlier: Str) -> Text {
  problem = "the precinct \"{name}\" is listed twice"
  if name == earlier { problem } else { "{problem}, first as \"{earlier}\"" }
}

pub data Columns { name: Int, rate: Int?, parties: List<Int> }

pub fn read_header(edit reader: csv.Reader) -> Columns {
  // A column holds votes just when its title isn't that of the names or the rates.
  claim if succeeds {
    every column, title in reader.names {
      result.parties.has(column)
        == not (title.equals_no_case_ascii("precinct")
          or title.equals_no_case_ascii("error_percent"))
    }
  }

  claim if succeeds {
    every column in result.parties {
      0 <= column < reader.names.size
        and not slips.is_total(reader.names[column])
        and not slips.is_rate(reader.names[column])
    }
  }

  reader.rename_columns(name => name.trim())
  header = reader.names
  name = header.find_where(title => title.equals_no_case_ascii(name_column))
    else fail Invalid { message: "the header has no \"{name_column}\" column" }
  rate = header.find_where(title => title.equals_no_case_ascii(rate_column))
  var parties = List<Int>()
  for column, title in header {
    if title.is_empty() { fail Invalid { message: "column {column + 1} has no name" } }
    if column == name or column == rate { continue }
    if title.equals_no_case_ascii(name_column) or title.equals_no_case_ascii(rate_column) {
      fail Invalid { message: "the header has two \"{title.lower_ascii()}\" columns" }
    }

    if slips.is_total(title) {
      fail Invalid { message: "the party \"{title}\" {like_a_total}" }
    }

    if slips.is_rate(title) {
      fail Invalid { message: "the party \"{title}\" {like_rates}" }
    }

    parties.push(column)
  }

  if parties.is_empty() { fail Invalid { message: "the header names no party" } }
  Columns { name, rate, parties }
}

fn read_precinct(reader: csv.Reader, columns: Columns, default_rate: ErrorRate?) -> Precinct {
  name = read_name(reader.row[columns.name]) catch e { fail invalid_row(reader, e.message) }
  votes = columns.parties.map(column => read_count(reader, column))
  own_rate = if columns.rate is some(column) { reader.row[column].trim() } else { "" }
  error_rate = if own_rate.is_empty() {
    default_rate else fail invalid_row(reader, "no error rate: give --error, or an {rate_column}")
  } else {
    parse_rate(own_rate)
      else fail invalid_row(reader, "{rate_column} must be 0 to 100, with up to 4 decimal places")
  }

  Precinct { name, votes, error_rate }
}

const line_breaks = ascii_set("\n\r")

// Returns the name in a row's precinct cell.
pub fn read_name(cell: Str) -> Str {
  // This comes before trimming, since a swallowed row's line break can be at either end.
  if cell.find_in(line_breaks) is not none {
    fail Invalid { message: "the precinct's cell has a line break in it: look for a stray quote" }
  }

  name = cell.trim()
  if name.is_empty() { fail Invalid { message: "the precinct has no name" } }
  if slips.is_total(name) {
    fail Invalid { message: "the precinct \"{name}\" {like_a_total}" }
  }

  if slips.is_header(name) {
    fail Invalid {
      message: "this looks like a repeated header: remove it, or rename the precinct if it's real",
    }
  }

  name
}

fn read_count(reader: csv.Reader, column: Int) -> Count {
  cell = reader.row[column].trim()
  if cell.parse_digits(10) is some(number) and Count.of(number) is some(count) { return count }
  range = "a whole number from 0 to {max_reported_votes.with_commas()}"
  fail invalid_row(reader, "the votes for {reader.names[column]} must be {range}, not \"{cell}\"")
}

pub fn parse_rate(text: Str) -> ErrorRate? { ErrorRate.of(try Percent.read(text)) }

fn invalid_row(reader: csv.Reader, problem: Str) -> Invalid {
  Invalid { message: "line {reader.line}: {problem}" }
}
