// Moves the generators past draws that nobody needs.
//
// A step only shifts bits and combines them by exclusive or. So after any number of steps, the
// state is the exclusive or of what each of its parts would have become alone, which a table can
// hold.
part proofs/jumps

import ./batches { Row, row_width, rows, width }
import ./generators { Generators, Words, from_words, plain_in, word_count }
import ./miscounts { Generator }

// A jump costs as much as about 60 steps with AVX-512, and more without it.
const shortest_leap = 80

// A state is looked up 4 bits at a time, so that each table fits in a vector.
const nibble_count = 8 * word_count

// `table[word][nibble]` is what that value of a nibble adds to that word of the new state.
type Table = [Row; word_count]

type LaneWords = [u32; word_count]

pub type Jump = walk(steps: Size) | leap(tables: List<Table>)

// It stands for this many steps.
pub spec fn Jump.takes(self, steps: Int) -> Bool {
  match self {
    :walk(walked) => walked == steps
    :leap(tables) => are_tables(tables, steps)
  }
}

pub fn Jump.new(steps: Size) -> Jump {
  claim result.takes(steps)

  if steps < shortest_leap { return :walk(steps) }
  moved = [move_bits(0, steps), move_bits(width, steps)]
  var tables = List<Table>()
  for place in 0..nibble_count { tables.push(table_for(moved, place, proof_only(steps))) }

  :leap(tables)
}

// Each lane finds what becomes of one of the state's bits, from `first` on.
fn move_bits(first: Int, steps: Size) -> Words {
  proved require first == 0 or first == width
  claim every lane in 0..width {
    lane_state(result, lane) == bit_state(first + lane).after(steps)
  }

  var alone = [batches.filled(0); word_count]
  for lane in 0..width {
    invariant every word in 0..word_count {
      every other in 0..width {
        batches.at(alone[word], other)
          == if other < lane { bit_word(first + other, word) } else { 0 }
      }
    }

    bit = first + lane
    alone[bit / 32][lane / row_width][lane % row_width] = u32(1) << (bit % 32)
  }

  var generators = Generators.of_words(alone)
  walk(steps, edit generators)
  generators.words()
}

// Returns the table for the nibble at this place in the state.
fn table_for(moved: [Words; 2], place: Int, steps: ProofOnly<Size>) -> Table {
  proved require 0 <= place < nibble_count
  proved require every bit in 0..2 * width {
    lane_state(moved[bit / width], bit % width) == bit_state(bit).after(steps)
  }

  claim is_table(result, place, steps)

  var table: Table = [[0; row_width]; word_count]
  proof zeros_stay(steps)
  for power in 0..4 {
    invariant every nibble in 0..row_width {
      entry(table, nibble) == nibble_state(place, nibble % (1 << power)).after(steps)
    }

    bit = 4 * place + power
    spec before = table
    added = lane_of(moved[bit / width], bit % width)
    add_to_entries(added, power, edit table)
    prove every nibble in 0..row_width {
      entry(table, nibble) == nibble_state(place, nibble % (2 << power)).after(steps)
    } by {
      adds_bit(place, power, nibble, steps)
      adds_to_entry(before, table, added, power, nibble)
    }
  }

  table
}

fn lane_of(words: Words, lane: Int) -> LaneWords {
  [
    batches.at(words[0], lane),
    batches.at(words[1], lane),
    batches.at(words[2], lane),
    batches.at(words[3], lane),
  ]
}

// Adds some words to the entry of each nibble that has this bit.
fn add_to_entries(added: LaneWords, power: Int, edit table: Table) {
  proved require 0 <= power < 4
  claim every word in 0..word_count { row_has_added(old table, table, added, power, word) }

  for word in 0..word_count {
    for nibble in 0..row_width {
      if (nibble >> power) & 1 == 1 { table[word][nibble] ^= added[word] }
    }
  }
}

pub fn Jump.apply(self, edit generators: Generators) {
  claim every steps: Size {
    if @takes(steps) { generators.is_after(old generators, steps) }
  }

  match self {
    :walk(steps) => walk(steps, edit generators)
    :leap(tables) => leap(tables, edit generators)
  }
}

simd fn walk(steps: Size, edit generators: Generators) {
  claim generators.is_after(old generators, steps)

  var now = generators.in_registers()
  for pair in 0..steps / 2 {
    invariant now.is_after(generators, 2 * pair)

    now.even_step()
    now.odd_step()
  }

  if steps % 2 == 1 { now.lone_step() }
  generators.copy_from(now)
}

simd fn leap(tables: [Table], edit generators: Generators) {
  require tables.size == nibble_count
  claim every steps: Size {
    if are_tables(tables, steps) { generators.is_after(old generators, steps) }
  }

  before = generators.words()
  var after = [batches.filled(0); word_count], byte: Size = 0

  // A `for` would be unrolled, and run out of registers.
  while 2 * byte + 2 <= tables.size {
    invariant byte <= 16 and every row in 0..rows {
      every k in 0..row_width {
        plain_in(after, row, k) == looked_up(tables, lane_words(before, row, k), 2 * byte)
      }
    }

    spec earlier = after
    add_byte(tables, before, byte, edit after)
    prove every row in 0..rows {
      every k in 0..row_width {
        plain_in(after, row, k) == looked_up(tables, lane_words(before, row, k), 2 * byte + 2)
      }
    } by {
      looks_up_byte(tables, before, earlier, after, byte, row, k)
    }

    byte += 1
  }

  generators.copy_from(Generators.of_words(after))
  prove every steps: Size {
    every row in 0..rows {
      every k in 0..row_width {
        if are_tables(tables, steps) {
          plain_in(after, row, k) == plain_in(before, row, k).after(steps)
        }
      }
    }
  } by {
    looks_up_all(tables, lane_words(before, row, k), steps)
  }
}

// Adds what becomes of one byte of each lane's state.
inline fn add_byte(tables: [Table], before: Words, byte: Size, edit after: Words) {
  proved require tables.size == nibble_count, byte < 16
  claim every row in 0..rows {
    every k in 0..row_width { has_byte(tables, before, old after, after, byte, row, k) }
  }

  shift = 8 * (byte % 4)
  for row in 0..rows {
    var low = [u32(0); row_width], high = [u32(0); row_width]
    for k in 0..row_width {
      low[k] = (before[byte / 4][row][k] >> shift) & 15
      high[k] = (before[byte / 4][row][k] >> (shift + 4)) & 15
    }

    prove every k in 0..row_width {
      low[k] == nibble_of(lane_words(before, row, k), 2 * byte)
        and high[k] == nibble_of(lane_words(before, row, k), 2 * byte + 1)
    }

    for word in 0..word_count {
      add_entries(
        tables[2 * byte][word],
        tables[2 * byte + 1][word],
        low,
        high,
        edit after[word][row],
      )
    }
  }
}

inline fn add_entries(low_table: Row, high_table: Row, low: Row, high: Row, edit sums: Row) {
  claim every k in 0..row_width {
    sums[k] == (old sums)[k] ^ (low_table[Int(low[k])] ^ high_table[Int(high[k])])
  }

  for k in 0..row_width { sums[k] ^= low_table[Int(low[k])] ^ high_table[Int(high[k])] }
}
