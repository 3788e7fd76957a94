// Names that show that a row or a column of the counts has no votes of its own.

const total_words: List<Text> = ["total", "totals", "subtotal"]

pub fn is_total(name: Str) -> Bool {
  if not may_be_total(name) { return false }
  words(name).any(word => total_words.any(total => word.equals_no_case_ascii(total)))
}

// Each of `total_words` has "tota" in it. Looking for that saves splitting every row's name.
fn may_be_total(name: [u8]) -> Bool {
  lowercase_bits: u32 = 0x2020_2020
  for at in 0..=name.size - 4 {
    if (name.load_le32(at) | lowercase_bits) == "tota".bytes.load_le32(0) { return true }
  }

  false
}

pub fn is_rate(title: Str) -> Bool {
  words(title).any(word => word.starts_with_no_case_ascii("error"))
}

// An export that was joined to another may still have its byte-order mark.
pub fn is_header(name: Str) -> Bool {
  name.trim_prefix("\u{feff}").trim().equals_no_case_ascii("precinct")
}

// Characters outside ASCII are part of a word, so "Totalán" is one word.
const between_words = ascii_set_where(byte => not byte.is_letter())

fn words(name: Str) -> List<Str> { name.split_in(between_words) }
