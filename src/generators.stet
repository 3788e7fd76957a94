// A `miscounts.Generator` in each lane, rearranged to give the same numbers in fewer instructions.
//
// In place of `c`, it keeps the value that `b` will have after one step, which is `a ^ b ^ c`. The
// two then take turns: an even step reads and replaces one, and an odd step the other. A step takes
// five instructions, and a pair takes nine if nobody wants the bits between them.
import ./batches { Batch, Row, row_width, rows }
import ./miscounts { Generator }

// The words are kept with these bits flipped. Flipping `a`'s top bit centers the output on zero for
// free, and the other two keep it that way from step to step.
const a_flip: u32 = 1 << 31
const even_flip: u32 = 1 << 31
const odd_flip: u32 = 1 << 22

pub data Generators { a: Batch, even_b: Batch, odd_b: Batch, d: Batch }

// The plain generator that a lane stands for, before an even step and before an odd one.
pub spec fn Generators.plain(self, row: Int, k: Int) -> Generator {
  require 0 <= row < rows, 0 <= k < row_width

  from_words(
    @a[row][k] ^ a_flip,
    @even_b[row][k] ^ even_flip,
    @odd_b[row][k] ^ odd_flip,
    @d[row][k],
  )
}

pub spec fn Generators.plain_if_odd(self, row: Int, k: Int) -> Generator {
  require 0 <= row < rows, 0 <= k < row_width

  from_words(
    @a[row][k] ^ a_flip,
    @odd_b[row][k] ^ odd_flip,
    @even_b[row][k] ^ even_flip,
    @d[row][k],
  )
}

pub spec fn from_words(a: u32, b: u32, next_b: u32, d: u32) -> Generator {
  Generator { a, b, c: a ^ b ^ next_b, d }
}

// Every lane has taken this many draws since `start`.
pub spec fn Generators.is_after(self, start: Generators, draws: Int) -> Bool {
  every row in 0..rows {
    every k in 0..row_width { @plain(row, k) == start.plain(row, k).after(draws) }
  }
}

// In each lane, the plain generator's bits less 2^31.
pub type Bits = [[i32; row_width]; rows]

pub simd fn Generators.new(seed: Int, trials: Batch) -> Generators {
  claim every row in 0..rows {
    every k in 0..row_width { result.plain(row, k) == Generator.new(seed, trials[row][k]) }
  }

  var made = Generators { a: trials, even_b: trials, odd_b: trials, d: trials }
  for row in 0..rows {
    numbers = trials[row]
    var a = [u32(0); row_width], b = [u32(0); row_width]
    var c = [u32(0); row_width], d = [u32(0); row_width]
    for k in 0..row_width {
      start = Generator.new(seed, numbers[k])
      (a[k], b[k], c[k], d[k]) = (start.a, start.b, start.c, start.d)
    }

    made.set_row(row, a, b, c, d)
  }

  made
}

inline fn Generators.set_row(edit self, row: Int, a: Row, b: Row, c: Row, d: Row) {
  proved require 0 <= row < rows
  claim every k in 0..row_width {
    @plain(row, k) == Generator { a: a[k], b: b[k], c: c[k], d: d[k] }
  }

  claim every other in 0..rows {
    other == row
      or (@a[other] == (old @a)[other]
        and @even_b[other] == (old @even_b)[other]
        and @odd_b[other] == (old @odd_b)[other]
        and @d[other] == (old @d)[other])
  }

  for k in 0..row_width { @a[row][k] = a[k] ^ a_flip }
  for k in 0..row_width { @even_b[row][k] = b[k] ^ even_flip }
  for k in 0..row_width { @odd_b[row][k] = a[k] ^ b[k] ^ c[k] ^ odd_flip }
  for k in 0..row_width { @d[row][k] = d[k] }
}

// Returns a copy for a hot loop to work on, and to hand back by `copy_from`. The compiler would
// replace a plain copy with the original, and then store every step to memory.
pub inline fn Generators.in_registers(self) -> Generators {
  claim result == self

  zero = batches.filled(0)
  var local = Generators { a: zero, even_b: zero, odd_b: zero, d: zero }
  local.copy_from(self)
  local
}

pub inline fn Generators.copy_from(edit self, other: Generators) {
  claim self == other

  copy_rows(other.a, edit @a)
  copy_rows(other.even_b, edit @even_b)
  copy_rows(other.odd_b, edit @odd_b)
  copy_rows(other.d, edit @d)
}

inline fn copy_rows(source: Batch, edit target: Batch) {
  claim target == source

  for row in 0..rows {
    for k in 0..row_width { target[row][k] = source[row][k] }
  }
}

pub inline fn Generators.bits(self) -> Bits {
  claim every row in 0..rows {
    every k in 0..row_width { result[row][k] + (1 << 31) == @plain(row, k).bits() }
  }

  var bits = [[i32(0); row_width]; rows]
  for row in 0..rows {
    for k in 0..row_width { bits[row][k] = i32.wrap(@a[row][k] +% @d[row][k]) }
  }

  bits
}

pub inline fn Generators.even_step(edit self) {
  claim every row in 0..rows {
    every k in 0..row_width { @plain_if_odd(row, k) == (old self).plain(row, k).stepped() }
  }

  for row in 0..rows {
    var change = [u32(0); row_width]
    for k in 0..row_width {
      s = @a[row][k] ^ @d[row][k] ^ (@even_b[row][k] <<% 9)
      change[k] = @d[row][k] ^ @even_b[row][k] ^ even_flip
      @even_b[row][k] = s
      @a[row][k] ^= change[k]
      @d[row][k] = change[k].rotate_left(11)
    }
  }
}

pub inline fn Generators.odd_step(edit self) {
  claim every row in 0..rows {
    every k in 0..row_width { @plain(row, k) == (old self).plain_if_odd(row, k).stepped() }
  }

  for row in 0..rows {
    var change = [u32(0); row_width]
    for k in 0..row_width {
      change[k] = odd_flip ^ (@odd_b[row][k] ^ @d[row][k])
      @a[row][k] ^= change[k]
      @odd_b[row][k] = @a[row][k] ^ @odd_b[row][k] ^ (@odd_b[row][k] <<% 9)
      @d[row][k] = change[k].rotate_left(11)
    }
  }
}

// Takes a step with no odd one after it, so that the next is even again.
pub inline fn Generators.lone_step(edit self) {
  claim every row in 0..rows {
    every k in 0..row_width { @plain(row, k) == (old self).plain(row, k).stepped() }
  }

  @even_step()
  for row in 0..rows {
    for k in 0..row_width {
      (@even_b[row][k], @odd_b[row][k]) =
        (@odd_b[row][k] ^ odd_flip ^ even_flip, @even_b[row][k] ^ even_flip ^ odd_flip)
    }
  }
}

// The state with no bits flipped, so that a state of zeros steps to zeros.
pub const word_count = 4
pub type Words = [Batch; word_count]

pub spec fn plain_in(words: Words, row: Int, k: Int) -> Generator {
  require 0 <= row < rows, 0 <= k < row_width

  from_words(words[0][row][k], words[1][row][k], words[2][row][k], words[3][row][k])
}

pub inline fn Generators.words(self) -> Words {
  claim every row in 0..rows {
    every k in 0..row_width { plain_in(result, row, k) == @plain(row, k) }
  }

  [flipped(@a, a_flip), flipped(@even_b, even_flip), flipped(@odd_b, odd_flip), @d]
}

pub inline fn Generators.of_words(words: Words) -> Generators {
  claim every row in 0..rows {
    every k in 0..row_width { result.plain(row, k) == plain_in(words, row, k) }
  }

  Generators {
    a: flipped(words[0], a_flip),
    even_b: flipped(words[1], even_flip),
    odd_b: flipped(words[2], odd_flip),
    d: words[3],
  }
}

inline fn flipped(batch: Batch, bits: u32) -> Batch {
  claim every row in 0..rows {
    every k in 0..row_width { result[row][k] == batch[row][k] ^ bits }
  }

  var changed = batches.filled(0)
  for row in 0..rows {
    for k in 0..row_width { changed[row][k] = batch[row][k] ^ bits }
  }

  changed
}
