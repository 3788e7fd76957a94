// The five slips that README.md lists: how each is found, and the words that refuse it.
//
// Both readers of the counts make the same checks on each party and precinct. They differ only in
// finding repeats, where the plain one uses `Repeats` and the quick one `may_repeat`.
import xxh
import ./header { name_title, rate_title }
import ./invalid { Invalid }
import ./names { Names }

const like_a_total = "looks like a total: remove it, or rename it if it's real"

// Refuses a column of totals, or a misspelled column of rates.
pub fn check_party(title: Str) {
  claim succeeds == not (is_total(title) or is_rate(title))

  if is_total(title) {
    fail Invalid { message: "the party \"{title}\" {like_a_total}" }
  }

  if is_rate(title) {
    advice = "title it {rate_title}, or rename it if it's real"
    fail Invalid { message: "the party \"{title}\" looks like error rates: {advice}" }
  }
}

// Refuses a row of totals, or a repeated header.
pub fn check_precinct(name: Str) {
  claim succeeds == not (is_total(name) or is_header(name))

  if is_total(name) {
    fail Invalid { message: "the precinct \"{name}\" {like_a_total}" }
  }

  if is_header(name) {
    advice = "remove it, or rename the precinct if it's real"
    fail Invalid { message: "this looks like a repeated header: {advice}" }
  }
}

const line_breaks = ascii_set("\n\r")

// Refuses stray quotes that swallow rows. It takes a precinct's cell before that's trimmed, since a
// swallowed row's line break can be at either end.
pub fn check_line_breaks(cell: Str) {
  if cell.find_in(line_breaks) is not none {
    fail Invalid { message: "the precinct's cell has a line break in it: look for a stray quote" }
  }
}

// The position of each precinct so far, by its name in lowercase.
pub data Repeats { positions: Map<Text, Size> = Map() }

// Refuses a repeated precinct. `earlier` has the names that have passed this check, in order.
pub fn Repeats.check(edit self, name: Str, earlier: Names) {
  lowercase = name.lower_ascii()
  if @positions.get(lowercase) is some(position) {
    fail Invalid { message: listed_twice(name, earlier.at(position)) }
  }

  @positions[lowercase] = earlier.size
}

fn listed_twice(name: Str, earlier: Str) -> Text {
  problem = "the precinct \"{name}\" is listed twice"
  if name == earlier { problem } else { "{problem}, first as \"{earlier}\"" }
}

// Says whether two names are the same but for the case of A to Z. Only hashes are compared, so on
// rare occasions this is true of names that are all different.
pub fn may_repeat(names: Names) -> Bool {
  var slots = List<u32>.filled(names.size + names.size / 4 + 1, 0)
  for page in 0..names.page_count() {
    // Hashing a whole page first lets the lookups wait for memory together.
    for hash in lowercase_hashes(names, page) {
      mark = u32.wrap(hash) | 1
      var slot = Int(hash.mul_high(u64(slots.size)))
      while slots[slot] != 0 and slots[slot] != mark {
        slot = if slot + 1 < slots.size { slot + 1 } else { 0 }
      }

      if slots[slot] == mark { return true }
      slots[slot] = mark
    }
  }

  false
}

fn lowercase_hashes(names: Names, page: Size) -> List<u64> {
  var hashes = List<u64>()
  names.each_on_page(page, name => hashes.push(xxh.xxh64(name.lower_ascii())))
  hashes
}

const total_words: List<Text> = ["total", "totals", "subtotal"]

pub fn is_total(name: Str) -> Bool {
  if not may_be_total(name) { return false }
  words(name).any(word => total_words.any(total => word.equals_no_case_ascii(total)))
}

// Each of `total_words` has "tota" in it. Looking for that saves splitting every row's name.
fn may_be_total(name: [u8]) -> Bool {
  lowercase_bits: u32 = 0x2020_2020
  for at in 0..=name.size - 4 {
    if (name.load_le32(at) | lowercase_bits) == "tota".bytes.load_le32(0) { return true }
  }

  false
}

pub fn is_rate(title: Str) -> Bool {
  words(title).any(word => word.starts_with_no_case_ascii("error"))
}

// An export that was joined to another may still have its byte-order mark.
pub fn is_header(name: Str) -> Bool {
  name.trim_prefix("\u{feff}").trim().equals_no_case_ascii(name_title)
}

// Characters outside ASCII are part of a word, so "Totalán" is one word.
const between_words = ascii_set_where(byte => not byte.is_letter())

fn words(name: Str) -> List<Str> { name.split_in(between_words) }
