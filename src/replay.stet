// Writes the CSV that `--replay` prints, which can be read back as counts.
import csv
import ./counts { Counts }
import ./header { name_title }
import ./units { Votes }

// Writes the reported parties and precincts, with `votes[party][precinct]` as their counts.
pub fn write(reported: Counts, votes: [List<Votes>]) -> Text {
  var writer = csv.Writer.for_programs(',', line_ending: :lf)
  writer.write_cell(name_title)
  for party in reported.parties { writer.write_cell(party) }
  writer.end_row()
  var precinct = 0
  reported.names.each(name => {
    writer.write_cell(name)
    for column in votes { writer.write_cell("{column[precinct]}") }
    writer.end_row()
    precinct += 1
  })

  writer.take_text()
}
