// These tests draw counts with and without each slip, and give them to both readers.
import csv
import io
import random { Rng }
import system { FakeDisk }
import ./counts { Counts }
import ./counts_file
import ./quick_counts
import ./replay
import ./units { Votes }

with Fs, Disk, FileInfo, FileControl = FakeDisk.new()

// The quick reader may give up, but otherwise has to agree with the plain one.
fn read_both_ways(text: Str) -> Counts {
  io.save("counts.csv", text) catch _ { panic("the fake disk has room") }
  quick = quick_counts.read("counts.csv", 1)
  plain = counts_file.parse(text, 1) catch e {
    expect quick is none
    fail e
  }

  expect quick is none or quick == plain
  plain
}

fn problem(text: Str) -> Text {
  _ = read_both_ways(text) catch e { return e.message }
  "none"
}

// Counts in which each party has 10 votes in each precinct.
data Sheet {
  parties: List<Text>,
  precincts: List<Text>,
  name_column: Size,
  name_title: Text = "precinct",
}

fn draw_sheet(edit rng: Rng) -> Sheet {
  parties = List.filled_by(rng.between(1, 3), party => "{party + 1}")
  precincts = List.filled_by(rng.between(1, 4), precinct => "Ward {precinct}")
  Sheet { name_column: rng.below(parties.size + 1), parties, precincts }
}

fn Sheet.text(self) -> Text {
  var writer = csv.Writer.for_programs(',', line_ending: :lf)
  writer.write_row(@row(@name_title, @parties))
  for name in @precincts { writer.write_row(@row(name, @parties.map(_ => "10"))) }
  writer.take_text()
}

fn Sheet.row(self, name: Str, take cells: List<Text>) -> List<Text> {
  cells.insert(@name_column, name)
  cells
}

// Its names are kept as they're spelled, and so they are when its replay is read back.
fn expect_accepted(sheet: Sheet) {
  reported = read_both_ways(sheet.text())
  votes = sheet.parties.map(_ => sheet.precincts.map(_ => Votes(9)))
  for found in [reported, read_both_ways(replay.write(reported, votes))] {
    expect found.parties == sheet.parties.map(title => Text(title.trim()))
    expect List.filled_by(found.names.size, row => found.names.at(row))
      == sheet.precincts.map(name => Text(name.trim()))
  }
}

// Puts the name in any row. With no `refusal`, it has to be accepted.
fn expect_precinct(edit rng: Rng, name: Str, refusal: Str?) {
  var sheet = draw_sheet(edit rng)
  row = rng.below(sheet.precincts.size + 1)
  sheet.precincts.insert(row, name)
  reason = refusal else return expect_accepted(sheet)
  found = problem(sheet.text())
  expect found.starts_with("line {row + 2}: ") and found.contains(reason)
}

// Puts the title over any column. With no `refusal`, it has to be accepted.
fn expect_party(edit rng: Rng, title: Str, refusal: Str?) {
  var sheet = draw_sheet(edit rng)
  sheet.parties.insert(rng.below(sheet.parties.size + 1), title)
  reason = refusal else return expect_accepted(sheet)
  expect problem(sheet.text()).starts_with("the party \"{title.trim()}\" {reason}")
}

fn one_of(edit rng: Rng, texts: [Text]) -> Text { texts[rng.below(texts.size)] }

fn in_any_case(edit rng: Rng, text: Str) -> Text {
  bytes = text.bytes.map(byte => if rng.chance(0.5) { byte.upper_ascii() } else { byte })
  bytes.into_text() else panic("only ASCII was changed")
}

// Puts the word among some others. They're parted by any ASCII but letters and line breaks.
fn name_with(edit rng: Rng, word: Str, others: [Text]) -> Text {
  gaps = List
    .filled_by(128, byte => u8(byte))
    .filter(byte => byte is not 'a'..='z' | 'A'..='Z' | '\n' | '\r')
    .map(byte => "{Char(byte)}")
  var name = Text(word)
  for _ in 0..rng.below(4) {
    (gap, other) = (one_of(edit rng, gaps), one_of(edit rng, others))
    name = if rng.chance(0.5) { name + gap + other } else { other + gap + name }
  }

  in_any_case(edit rng, name)
}

test "a total is refused in any row or column, and a name that's only like one isn't" (seed: Int) {
  var rng = random.new(seed)
  alike: List<Text> = ["totalán", "étotal", "teetotal", "subtotals", "totally", "to tal", "tota"]
  for word in ["total", "totals", "subtotal"] {
    name = name_with(edit rng, word, alike + [""])
    expect_precinct(edit rng, name, "looks like a total")
    expect_party(edit rng, name, "looks like a total")
  }

  name = name_with(edit rng, one_of(edit rng, alike), alike + [""])
  expect_precinct(edit rng, name, none)
  expect_party(edit rng, name, none)
}

// Returns the sheet under any header that's accepted for it.
fn draw_export(edit rng: Rng, sheet: Sheet) -> Text {
  title = in_any_case(edit rng, one_of(edit rng, ["precinct", " precinct", "precinct\t"]))
  mark = one_of(edit rng, ["", "\u{feff}"])
  line_ending = one_of(edit rng, ["\n", "\r\n"])
  mark + Sheet { ..sheet, name_title: title }.text().replace("\n", line_ending)
}

test "two exports that are each accepted are refused where they're joined" (seed: Int) {
  var rng = random.new(seed)
  sheet = draw_sheet(edit rng)
  first = draw_export(edit rng, sheet)
  second = draw_export(edit rng, Sheet { ..sheet, precincts: ["South"] })
  expect problem(first) == "none" and problem(second) == "none"
  expect problem(first + second)
    .starts_with("line {sheet.precincts.size + 2}: this looks like a repeated header")
}

test "a name that's only like the header's is accepted" (seed: Int) {
  var rng = random.new(seed)
  for name in ["precinct 7", "7 precinct", "precincts", "\u{feff}precinct 7", "\u{feff}north"] {
    expect_precinct(edit rng, in_any_case(edit rng, name), none)
  }
}

test "wherever stray quotes are in the rows, every vote is read or the file is refused" (
  seed: Int,
) {
  var rng = random.new(seed)
  for _ in 0..30 {
    sheet = draw_sheet(edit rng)
    var text = sheet.text()
    header_size = text.find_or_end('\n') + 1
    for _ in 0..2 {
      cell_edges = List
        .filled_by(text.size, at => at)
        .filter(at => at >= header_size and (text[at - 1] is ',' | '\n' or text[at] is ',' | '\n'))
      text.insert(cell_edges[rng.below(cell_edges.size)], "\"")
    }

    found = read_both_ways(text) catch _ { continue }
    expect found.totals() == sheet.parties.map(_ => Votes(10 * sheet.precincts.size))
  }
}

test "a line break is refused anywhere in a precinct's cell, but not in a title" (seed: Int) {
  var rng = random.new(seed), name = " Quay "
  name.insert(rng.below(name.size + 1), one_of(edit rng, ["\n", "\r", "\r\n"]))
  expect_precinct(edit rng, name, "has a line break")
  expect_party(edit rng, name, none)
}

test "rates are refused as a party in any column, and a title that's only alike isn't" (seed: Int) {
  var rng = random.new(seed)
  alike: List<Text> = ["terror", "erro", "err or", "éerror", "percenterror", "percent"]
  for word in ["error", "errors", "errorpercent", "erroré"] {
    title = name_with(edit rng, word, ["rate", "terror", "é", ""])
    expect_party(edit rng, title, "looks like error rates")
    expect_precinct(edit rng, title, none)
  }

  expect_party(edit rng, name_with(edit rng, one_of(edit rng, alike), alike + [""]), none)
}

test "a precinct is refused just when it repeats an earlier one, in any case" (seed: Int) {
  var rng = random.new(seed), sheet = draw_sheet(edit rng)

  // Each of these pairs differs by the same bit as A and a do. Some lists fill several pages.
  var names: List<Text> = ["quay é", "quay É", "quay @", "quay `", "quay ]", "quay }"]
  for number in 0..each(0, 300) { names.push("zone {number}") }
  rng.shuffle(edit names)
  sheet.precincts = names.map(name => in_any_case(edit rng, name))
  sheet.parties += ["Red", "red"]
  expect_accepted(sheet)

  first = rng.below(names.size)
  later = rng.between(first + 1, names.size)
  repeat = in_any_case(edit rng, names[first])
  sheet.precincts.insert(later, repeat)
  expect problem(sheet.text())
    .starts_with("line {later + 2}: the precinct \"{repeat}\" is listed twice")
}
