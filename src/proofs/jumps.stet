// Why looking up each nibble of a state, and mixing the results, is the same as stepping it.
part of jumps

const zeros = Generator { a: 0, b: 0, c: 0, d: 0 }

spec fn mixed(x: Generator, y: Generator) -> Generator {
  Generator { a: x.a ^ y.a, b: x.b ^ y.b, c: x.c ^ y.c, d: x.d ^ y.d }
}

proof fn step_keeps_mix(x: Generator, y: Generator) {
  claim mixed(x, y).stepped() == mixed(x.stepped(), y.stepped()) by bits
}

proof fn steps_keep_mix(x: Generator, y: Generator, steps: Int) {
  claim mixed(x, y).after(steps) == mixed(x.after(steps), y.after(steps))

  if steps > 0 {
    steps_keep_mix(x, y, steps - 1)
    step_keeps_mix(x.after(steps - 1), y.after(steps - 1))
  }
}

proof fn zeros_stay(steps: Int) { claim zeros.after(steps) == zeros }

spec fn lane_words(words: Words, row: Int, k: Int) -> LaneWords {
  require 0 <= row < rows, 0 <= k < row_width

  [words[0][row][k], words[1][row][k], words[2][row][k], words[3][row][k]]
}

spec fn lane_state(words: Words, lane: Int) -> Generator {
  require 0 <= lane < width

  plain_in(words, lane / row_width, lane % row_width)
}

// The state that has only this value in one word.
spec fn word_state(word: Int, value: u32) -> Generator {
  from_words(
    if word == 0 { value } else { 0 },
    if word == 1 { value } else { 0 },
    if word == 2 { value } else { 0 },
    if word == 3 { value } else { 0 },
  )
}

spec fn bit_word(bit: Int, word: Int) -> u32 {
  require bit >= 0

  if bit / 32 == word { u32(1) << (bit % 32) } else { 0 }
}

spec fn bit_state(bit: Int) -> Generator {
  require bit >= 0

  from_words(bit_word(bit, 0), bit_word(bit, 1), bit_word(bit, 2), bit_word(bit, 3))
}

spec fn nibble_state(place: Int, nibble: Int) -> Generator {
  require place >= 0, 0 <= nibble < 16

  word_state(place / 8, u32(nibble) <<% (4 * (place % 8)))
}

spec fn entry(table: Table, nibble: Int) -> Generator {
  require 0 <= nibble < 16

  from_words(table[0][nibble], table[1][nibble], table[2][nibble], table[3][nibble])
}

spec fn is_table(table: Table, place: Int, steps: Int) -> Bool {
  place >= 0 and every nibble in 0..16 {
    entry(table, nibble) == nibble_state(place, nibble).after(steps)
  }
}

pub spec fn are_tables(tables: [Table], steps: Int) -> Bool {
  tables.size == nibble_count and every place, table in tables { is_table(table, place, steps) }
}

proof fn adds_bit(place: Int, power: Int, nibble: Int, steps: Int) {
  require 0 <= place < nibble_count, 0 <= power < 4, 0 <= nibble < 16

  spec before = nibble_state(place, nibble % (1 << power))
  spec after = nibble_state(place, nibble % (2 << power))
  claim after.after(steps)
    == if (nibble >> power) & 1 == 1 {
      mixed(before.after(steps), bit_state(4 * place + power).after(steps))
    } else {
      before.after(steps)
    }

  prove after
      == if (nibble >> power) & 1 == 1 {
        mixed(before, bit_state(4 * place + power))
      } else {
        before
      } by {
    cases power, nibble
  }

  steps_keep_mix(before, bit_state(4 * place + power), steps)
}

spec fn row_has_added(
  before: Table,
  after: Table,
  added: LaneWords,
  power: Int,
  word: Int,
) -> Bool {
  require 0 <= power < 4, 0 <= word < word_count

  every nibble in 0..16 {
    after[word][nibble]
      == if (nibble >> power) & 1 == 1 {
        before[word][nibble] ^ added[word]
      } else {
        before[word][nibble]
      }
  }
}

proof fn adds_to_entry(before: Table, after: Table, added: LaneWords, power: Int, nibble: Int) {
  require 0 <= power < 4, 0 <= nibble < 16
  require every word in 0..word_count { row_has_added(before, after, added, power, word) }
  claim entry(after, nibble)
    == if (nibble >> power) & 1 == 1 {
      mixed(entry(before, nibble), from_words(added[0], added[1], added[2], added[3]))
    } else {
      entry(before, nibble)
    }

  prove row_has_added(before, after, added, power, 0)
    and row_has_added(before, after, added, power, 1)
}

spec fn nibble_of(words: LaneWords, place: Int) -> Int {
  require 0 <= place < nibble_count
  claim 0 <= result < 16

  (words[place / 8] >> (4 * (place % 8))) & 15
}

// The mix of the first nibbles' entries.
spec fn looked_up(tables: [Table], words: LaneWords, places: Int) -> Generator {
  if places <= 0 or places > min(tables.size, nibble_count) { return zeros }
  mixed(
    looked_up(tables, words, places - 1),
    entry(tables[places - 1], nibble_of(words, places - 1)),
  )
}

// The state that has only the first nibbles.
spec fn first_nibbles(words: LaneWords, places: Int) -> Generator {
  if places <= 0 or places > nibble_count { return zeros }
  mixed(first_nibbles(words, places - 1), nibble_state(places - 1, nibble_of(words, places - 1)))
}

spec fn low_nibbles(word: u32, count: Int) -> u32 {
  if count <= 0 { 0 } else if count >= 8 { word } else { word & ((u32(1) << (4 * count)) - 1) }
}

proof fn gathers_nibbles(words: LaneWords, places: Int) {
  require 0 <= places <= nibble_count
  claim first_nibbles(words, places) == from_words(
    low_nibbles(words[0], places),
    low_nibbles(words[1], places - 8),
    low_nibbles(words[2], places - 16),
    low_nibbles(words[3], places - 24),
  )

  if places > 0 {
    gathers_nibbles(words, places - 1)
    adds_nibble(words[(places - 1) / 8], (places - 1) % 8)
  }
}

proof fn adds_nibble(word: u32, count: Int) {
  require 0 <= count < 8
  claim low_nibbles(word, count + 1)
    == low_nibbles(word, count) ^ (((word >> (4 * count)) & 15) <<% (4 * count)) by bits
}

proof fn looks_up_first(tables: [Table], words: LaneWords, steps: Int, places: Int) {
  require are_tables(tables, steps), 0 <= places <= nibble_count
  claim looked_up(tables, words, places) == first_nibbles(words, places).after(steps)

  zeros_stay(steps)
  if places > 0 {
    looks_up_first(tables, words, steps, places - 1)
    steps_keep_mix(
      first_nibbles(words, places - 1),
      nibble_state(places - 1, nibble_of(words, places - 1)),
      steps,
    )
  }
}

proof fn looks_up_all(tables: [Table], words: LaneWords, steps: Int) {
  require are_tables(tables, steps)
  claim looked_up(tables, words, nibble_count)
    == from_words(words[0], words[1], words[2], words[3]).after(steps)

  looks_up_first(tables, words, steps, nibble_count)
  gathers_nibbles(words, nibble_count)
}

spec fn has_byte(
  tables: [Table],
  state: Words,
  before: Words,
  after: Words,
  byte: Int,
  row: Int,
  k: Int,
) -> Bool {
  require tables.size == nibble_count, 0 <= byte < 16, 0 <= row < rows, 0 <= k < row_width

  low = nibble_of(lane_words(state, row, k), 2 * byte)
  high = nibble_of(lane_words(state, row, k), 2 * byte + 1)
  every word in 0..word_count {
    after[word][row][k]
      == before[word][row][k] ^ (tables[2 * byte][word][low] ^ tables[2 * byte + 1][word][high])
  }
}

proof fn looks_up_byte(
  tables: [Table],
  state: Words,
  before: Words,
  after: Words,
  byte: Int,
  row: Int,
  k: Int,
) {
  require tables.size == nibble_count, 0 <= byte < 16, 0 <= row < rows, 0 <= k < row_width

  spec words = lane_words(state, row, k)

  require has_byte(tables, state, before, after, byte, row, k),
    plain_in(before, row, k) == looked_up(tables, words, 2 * byte)

  claim plain_in(after, row, k) == looked_up(tables, words, 2 * byte + 2)

  spec low = entry(tables[2 * byte], nibble_of(words, 2 * byte))
  spec high = entry(tables[2 * byte + 1], nibble_of(words, 2 * byte + 1))
  prove plain_in(after, row, k) == mixed(mixed(plain_in(before, row, k), low), high)
}
