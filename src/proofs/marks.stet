// Why adding up the marks a binary digit at a time counts each lane's bits.
part of draws

// How many bits a lane has set. The words are in groups, with one for each row.
spec fn ones(words: [u16], row: Int, k: Int) -> Int {
  require 0 <= row < rows
  decreases words.size

  if words.size < rows { return 0 }
  ones(words[..words.size - rows], row, k) + Int(has_bit(words[words.size - rows + row], k))
}

proof fn counts_split(words: [u16], at: Int, row: Int, k: Int) {
  require 0 <= row < rows, 0 <= at <= words.size, (words.size - at) % rows == 0
  claim ones(words, row, k) == ones(words[..at], row, k) + ones(words[at..], row, k)
  decreases words.size

  if at < words.size {
    spec rest = words[..words.size - rows]
    counts_split(rest, at, row, k)
  }
}

proof fn pads_with_zeros(words: [u16], at: Int, row: Int, k: Int) {
  require 0 <= row < rows, 0 <= at <= words.size, (words.size - at) % rows == 0
  require every later in at..words.size { words[later] == 0 }
  claim ones(words, row, k) == ones(words[..at], row, k)
  decreases words.size

  if at < words.size { pads_with_zeros(words[..words.size - rows], at, row, k) }
}

spec fn is_full_sum(first: u16, second: u16, before: u16, digit: u16, carry: u16) -> Bool {
  digit == before ^ (first ^ second) and carry == (first & second) | (before & (first | second))
}

proof fn adds_bits(first: u16, second: u16, before: u16, digit: u16, carry: u16, k: Int) {
  require is_full_sum(first, second, before, digit, carry), 0 <= k < row_width
  claim Int(has_bit(first, k)) + Int(has_bit(second, k)) + Int(has_bit(before, k))
    == Int(has_bit(digit, k)) + 2 * Int(has_bit(carry, k)) by bits
}

proof fn adds_words(
  first: [u16],
  second: [u16],
  before: [u16],
  digits: [u16],
  carries: [u16],
  row: Int,
  k: Int,
) {
  require 0 <= row < rows, 0 <= k < row_width
  require second.size == first.size,
    before.size == first.size,
    digits.size == first.size,
    carries.size == first.size
  require every at in 0..first.size {
    is_full_sum(first[at], second[at], before[at], digits[at], carries[at])
  }

  claim ones(first, row, k) + ones(second, row, k) + ones(before, row, k)
    == ones(digits, row, k) + 2 * ones(carries, row, k)
  decreases first.size

  spec rest = first.size - rows
  if rest >= 0 {
    adds_words(
      first[..rest],
      second[..rest],
      before[..rest],
      digits[..rest],
      carries[..rest],
      row,
      k,
    )
    adds_bits(
      first[rest + row],
      second[rest + row],
      before[rest + row],
      digits[rest + row],
      carries[rest + row],
      k,
    )
  }
}

// The digits and twice the carries make up the first pairs of vectors.
spec fn has_carried(start: [u16], marks: [u16], digits: Vector, pairs: Int) -> Bool {
  marks.size == start.size
    and 0 <= pairs * 2 * vector_words <= marks.size
    and every row in 0..rows {
      every k in 0..row_width {
        ones(start[..pairs * 2 * vector_words], row, k)
          == ones(digits, row, k) + 2 * ones(marks[..pairs * vector_words], row, k)
      }
    }
}

proof fn carries_pair(
  start: [u16],
  before: [u16],
  after: [u16],
  earlier: Vector,
  digits: Vector,
  carries: Vector,
  pair: Int,
) {
  spec at = pair * 2 * vector_words

  require has_carried(start, before, earlier, pair),
    after.size == start.size,
    at + 2 * vector_words <= start.size
  require after[..(pair + 1) * vector_words] == before[..pair * vector_words] + carries
  require every k in 0..vector_words {
    is_full_sum(start[at + k], start[at + vector_words + k], earlier[k], digits[k], carries[k])
  }

  claim has_carried(start, after, digits, pair + 1)

  spec from = pair * 2 * vector_words
  spec both = start[..from + 2 * vector_words]
  spec one = start[..from + vector_words]
  spec carried = after[..(pair + 1) * vector_words]
  prove every row in 0..rows {
    every k in 0..row_width {
      ones(both, row, k) == ones(digits, row, k) + 2 * ones(carried, row, k)
    }
  } by {
    counts_split(both, from + vector_words, row, k)
    counts_split(one, from, row, k)
    counts_split(carried, pair * vector_words, row, k)
    adds_words(one[from..], both[from + vector_words..], earlier, digits, carries, row, k)
  }
}
