// Reads a file of counts a piece at a time, without keeping its text.
//
// It only has to accept ordinary files. At a mistake, or a cell with a line break in it, it gives
// up, and `counts_file.parse` reads the whole file and says what's wrong.
import csv
import io
import ./counts { Counts }
import ./counts_file
import ./header { Layout }
import ./slips
import ./units { Count, ErrorRate }

type GaveUp {}

// Returns none if it gave up, or if the path isn't a regular file, which can be read twice.
pub fn read(path: Path, default_rate: ErrorRate?) -> Counts? {
  read_file(path, default_rate) catch _ { none }
}

fn read_file(path: Path, default_rate: ErrorRate?) -> Counts? {
  if io.stat(path)?.kind is not some(:file) { return none }
  file = io.open(path)
  var reader = Reader { default_rate }
  file.fail_if_changed(() => file.read_with(f: piece => reader.add(piece)))
  reader.finish()
}

type Reader {
  default_rate: ErrorRate?,
  unfinished_line: List<u8> = [],
  rows: Rows? = none,  // none until the header has been read
}

fn Reader.add(edit self, piece: [u8]) {
  var rest = piece
  while rest.find('\n') is some(end) {
    if @unfinished_line.is_empty() {
      @add_line(rest[..end + 1])
    } else {
      line = replace(edit @unfinished_line, []) + rest[..end + 1]
      @add_line(line)
    }

    rest = rest[end + 1..]
  }

  @unfinished_line.extend(rest)
}

fn Reader.add_line(edit self, line: [u8]) {
  if edit @rows is some(rows) { return rows.add_line(line) }
  var header = csv.named_reader(line.utf8() else fail GaveUp {}, ',')
  layout = Layout.read(edit header)
  @rows = Rows {
    counts: Counts.new(layout.party_columns.map(column => header.names[column])),
    cell_count: header.names.size,
    default_rate: @default_rate,
    layout,
  }
}

fn Reader.finish(take self) -> Counts {
  last_line = replace(edit @unfinished_line, [])
  @add_line(last_line)
  rows = take @rows else fail GaveUp {}
  if rows.counts.names.size == 0 or slips.may_repeat(rows.counts.names) { fail GaveUp {} }
  take rows.counts
}

type Rows {
  counts: Counts,
  layout: Layout,
  cell_count: Size,
  default_rate: ErrorRate?,

  // These are the current row's, and are kept here to be reused.
  name_cell: Text = "",
  votes: List<Count> = [],
}

const needs_csv_reader = ascii_set("\"\r")

// The line has its ending, unless it's the file's last.
fn Rows.add_line(edit self, line: [u8]) {
  cells = line.strip_suffix("\r\n") else line.strip_suffix("\n") else line
  if cells.is_empty() { return }
  var row = Row { rate: @default_rate }
  @votes.clear()
  if cells.find_in(needs_csv_reader) is none {
    for cell in cells.split(',') { @add_cell(cell, edit row) }
  } else {
    var reader = csv.reader_with_blank_lines(line.utf8() else fail GaveUp {}, ',')
    if not reader.next() { fail GaveUp {} }
    for cell in reader.row { @add_cell(cell, edit row) }
  }

  rate = row.rate else fail GaveUp {}
  if row.cell_count != @cell_count { fail GaveUp {} }
  if not @counts.add(counts_file.read_name(@name_cell), @votes, rate) { fail GaveUp {} }
}

data Row { rate: ErrorRate?, cell_count: Size = 0 }

inline fn Rows.add_cell(edit self, cell: [u8], edit row: Row) {
  if row.cell_count == @layout.name_column {
    @name_cell.clear()
    @name_cell.add(cell.utf8() else fail GaveUp {})
  } else if row.cell_count != @layout.rate_column {
    number = cell.parse_digits(10) else cell.trim().parse_digits(10) else fail GaveUp {}
    @votes.push(Count.of(number) else fail GaveUp {})
  } else if not cell.trim().is_empty() {
    row.rate = counts_file.parse_rate(cell.trim().utf8() else fail GaveUp {}) else fail GaveUp {}
  }

  row.cell_count += 1
}
