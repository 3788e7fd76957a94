// The plain reader of the counts' CSV, which takes the whole text and says what's wrong with it.
//
// A malformed header is refused in header.stet, a slip in slips.stet, and all else here.
// quick_counts.stet refuses nothing by itself, as it leaves any mistake to this reader.
import csv
import ./counts { Counts }
import ./header { Layout, rate_title }
import ./invalid { Invalid }
import ./slips
import ./units { Count, ErrorRate, Percent, max_reported_votes }

// `votes` has an item for each party.
data Precinct { name: Text, votes: List<Count>, error_rate: ErrorRate }

// `default_rate` is for the precincts that have no error rate of their own.
pub fn parse(text: Str, default_rate: ErrorRate?) -> Counts {
  read_rows(text, default_rate) catch csv.ParseError(e) { fail Invalid { message: "{e}" } }
}

fn read_rows(text: Str, default_rate: ErrorRate?) -> Counts {
  var reader = csv.named_reader(text, ',')
  layout = Layout.read(edit reader)
  var counts = Counts.new(layout.party_columns.map(column => reader.names[column]))
  var repeats = slips.Repeats {}
  while reader.next() {
    precinct = read_precinct(reader, layout, default_rate)
    repeats.check(precinct.name, counts.names) catch e { fail invalid_row(reader, e.message) }
    if not counts.add(precinct.name, precinct.votes, precinct.error_rate) {
      fail invalid_row(
        reader,
        "there are more than {max_reported_votes.with_commas()} votes in all",
      )
    }
  }

  if counts.names.size == 0 { fail Invalid { message: "there are no precincts" } }
  counts
}

fn read_precinct(reader: csv.Reader, layout: Layout, default_rate: ErrorRate?) -> Precinct {
  name = read_name(reader.row[layout.name_column]) catch e { fail invalid_row(reader, e.message) }
  votes = layout.party_columns.map(column => read_count(reader, column))
  own_rate = if layout.rate_column is some(column) { reader.row[column].trim() } else { "" }
  error_rate = if own_rate.is_empty() {
    default_rate else fail invalid_row(reader, "no error rate: give --error, or an {rate_title}")
  } else {
    parse_rate(own_rate)
      else fail invalid_row(reader, "{rate_title} must be 0 to 100, with up to 4 decimal places")
  }

  Precinct { name, votes, error_rate }
}

// Returns the name in a row's precinct cell.
pub fn read_name(cell: Str) -> Str {
  slips.check_line_breaks(cell)
  name = cell.trim()
  if name.is_empty() { fail Invalid { message: "the precinct has no name" } }
  slips.check_precinct(name)
  name
}

fn read_count(reader: csv.Reader, column: Int) -> Count {
  cell = reader.row[column].trim()
  if cell.parse_digits(10) is some(number) and Count.of(number) is some(count) { return count }
  range = "a whole number from 0 to {max_reported_votes.with_commas()}"
  fail invalid_row(reader, "the votes for {reader.names[column]} must be {range}, not \"{cell}\"")
}

pub fn parse_rate(text: Str) -> ErrorRate? { ErrorRate.of(try Percent.read(text)) }

fn invalid_row(reader: csv.Reader, problem: Str) -> Invalid {
  Invalid { message: "line {reader.line}: {problem}" }
}
