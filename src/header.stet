// Reads the header of a CSV of counts, to find what each column holds.
import csv
import ./invalid { Invalid }
import ./slips

pub const name_title = "precinct"
pub const rate_title = "error_percent"

// The position of each column in a row.
pub data Layout { name_column: Int, rate_column: Int?, party_columns: List<Int> }

pub fn Layout.read(edit reader: csv.Reader) -> Layout {
  // A column holds votes just when its title isn't that of the names or the rates. The titles are
  // spelled out here, so that the claim also checks the constants.
  claim if succeeds {
    every column, title in reader.names {
      result.party_columns.has(column)
        == not (title.equals_no_case_ascii("precinct")
          or title.equals_no_case_ascii("error_percent"))
    }
  }

  claim if succeeds {
    every column in result.party_columns {
      0 <= column < reader.names.size
        and not slips.is_total(reader.names[column])
        and not slips.is_rate(reader.names[column])
    }
  }

  reader.rename_columns(name => name.trim())
  header = reader.names
  name_column = header.find_where(title => title.equals_no_case_ascii(name_title))
    else fail Invalid { message: "the header has no \"{name_title}\" column" }
  rate_column = header.find_where(title => title.equals_no_case_ascii(rate_title))
  var party_columns = List<Int>()
  for column, title in header {
    if title.is_empty() { fail Invalid { message: "column {column + 1} has no name" } }
    if column == name_column or column == rate_column { continue }
    if title.equals_no_case_ascii(name_title) or title.equals_no_case_ascii(rate_title) {
      fail Invalid { message: "the header has two \"{title.lower_ascii()}\" columns" }
    }

    slips.check_party(title)
    party_columns.push(column)
  }

  if party_columns.is_empty() { fail Invalid { message: "the header names no party" } }
  Layout { name_column, rate_column, party_columns }
}
