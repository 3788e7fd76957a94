// Names that show that a row or a column of the counts has no votes of its own.

const total_words: List<Text> = ["total", "totals", "subtotal"]

pub fn is_total(name: Str) -> Bool {
  words(name).any(word => total_words.any(total => word.equals_no_case_ascii(total)))
}

pub fn is_rate(title: Str) -> Bool {
  words(title).any(word => word.starts_with_no_case_ascii("error"))
}

// An export that was joined to another may still have its byte-order mark.
pub fn is_header(name: Str) -> Bool {
  name.trim_prefix("\u{feff}").trim().equals_no_case_ascii("precinct")
}

// Characters outside ASCII are part of a word, so "Totalán" is one word.
const between_words = ascii_set_where(byte => not byte.is_letter())

fn words(name: Str) -> List<Str> { name.split_in(between_words) }
