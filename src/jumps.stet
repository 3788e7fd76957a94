// Moves the generators past draws that nobody needs.
//
// A step only shifts bits and combines them by exclusive or. So after any number of steps, the
// state is the exclusive or of what each of its parts would have become alone, which a table can
// hold.
import ./batches { Batch, Row, row_width, rows, width }
import ./generators { Generators, Words, word_count }

// A jump costs as much as about 60 steps with AVX-512, and more without it.
const shortest_leap = 80

// A state is looked up 4 bits at a time, so that each table fits in a vector.
const nibble_count = 8 * word_count

// `table[word][nibble]` is what that value of a nibble adds to that word of the new state.
type Table = [Row; word_count]

pub type Jump = walk(steps: Size) | leap(tables: List<Table>)

pub fn Jump.new(steps: Size) -> Jump {
  if steps < shortest_leap { return :walk(steps) }

  // Each lane finds what becomes of one of the state's bits.
  moved = List.filled_by(32 * word_count / width, half => {
    var alone = [batches.filled(0); word_count]
    for lane in 0..width {
      bit = half * width + lane
      alone[bit / 32][lane / row_width][lane % row_width] = u32(1) << (bit % 32)
    }

    var generators = Generators.of_words(alone)
    walk(steps, edit generators)
    generators.words()
  })

  var tables = List.filled(nibble_count, [[u32(0); row_width]; word_count])
  for bit in 0..32 * word_count {
    for word in 0..word_count {
      added = batches.at(moved[bit / width][word], bit % width)
      for nibble in 0..row_width {
        if (nibble >> (bit % 4)) & 1 == 1 { tables[bit / 4][word][nibble] ^= added }
      }
    }
  }

  :leap(tables)
}

pub fn Jump.apply(self, edit generators: Generators) {
  match self {
    :walk(steps) => walk(steps, edit generators)
    :leap(tables) => leap(tables, edit generators)
  }
}

simd fn walk(steps: Size, edit generators: Generators) {
  var now = generators.in_registers()
  for _ in 0..steps / 2 {
    now.even_step()
    now.odd_step()
  }

  if steps % 2 == 1 { now.lone_step() }
  generators.copy_from(now)
}

simd fn leap(tables: [Table], edit generators: Generators) {
  require tables.size == nibble_count

  before = generators.words()
  var after = [batches.filled(0); word_count], byte: Size = 0

  // A `for` would be unrolled, and run out of registers.
  while 2 * byte + 2 <= tables.size {
    shift = 8 * (byte % 4)
    for row in 0..rows {
      var low = [u32(0); row_width], high = [u32(0); row_width]
      for k in 0..row_width {
        low[k] = (before[byte / 4][row][k] >> shift) & 15
        high[k] = (before[byte / 4][row][k] >> (shift + 4)) & 15
      }

      for word in 0..word_count {
        (low_table, high_table) = (tables[2 * byte][word], tables[2 * byte + 1][word])
        for k in 0..row_width {
          after[word][row][k] ^= low_table[Int(low[k])] ^ high_table[Int(high[k])]
        }
      }
    }

    byte += 1
  }

  generators.copy_from(Generators.of_words(after))
}
