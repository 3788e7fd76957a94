// A `miscounts.Generator` in each lane, rearranged to give the same numbers in fewer instructions.
//
// In place of `c`, it keeps the value that `b` will have after one step, which is `a ^ b ^ c`. The
// two then take turns: an even step reads and replaces one, and an odd step the other. A step takes
// five instructions, and a pair takes nine if nobody wants the bits between them.
import ./batches { Batch, row_width, rows }
import ./miscounts { Generator }

// The words are kept with these bits flipped. Flipping `a`'s top bit centers the output on zero for
// free, and the other two keep it that way from step to step.
const a_flip: u32 = 1 << 31
const even_flip: u32 = 1 << 31
const odd_flip: u32 = 1 << 22

pub data Generators { a: Batch, even_b: Batch, odd_b: Batch, d: Batch }

// In each lane, the plain generator's bits less 2^31.
pub type Bits = [[i32; row_width]; rows]

pub simd fn Generators.new(seed: Int, trials: Batch) -> Generators {
  var made = Generators { a: trials, even_b: trials, odd_b: trials, d: trials }
  for row in 0..rows {
    numbers = trials[row]
    var a = [u32(0); row_width], b = [u32(0); row_width]
    var c = [u32(0); row_width], d = [u32(0); row_width]
    for k in 0..row_width {
      start = Generator.new(seed, numbers[k])
      (a[k], b[k], c[k], d[k]) = (start.a, start.b, start.c, start.d)
    }

    for k in 0..row_width { made.a[row][k] = a[k] ^ a_flip }
    for k in 0..row_width { made.even_b[row][k] = b[k] ^ even_flip }
    for k in 0..row_width { made.odd_b[row][k] = a[k] ^ b[k] ^ c[k] ^ odd_flip }
    for k in 0..row_width { made.d[row][k] = d[k] }
  }

  made
}

// Returns a copy for a hot loop to work on, and to hand back by `copy_from`. The compiler would
// replace a plain copy with the original, and then store every step to memory.
pub inline fn Generators.in_registers(self) -> Generators {
  zero = batches.filled(0)
  var local = Generators { a: zero, even_b: zero, odd_b: zero, d: zero }
  local.copy_from(self)
  local
}

pub inline fn Generators.copy_from(edit self, other: Generators) {
  copy_rows(other.a, edit @a)
  copy_rows(other.even_b, edit @even_b)
  copy_rows(other.odd_b, edit @odd_b)
  copy_rows(other.d, edit @d)
}

inline fn copy_rows(source: Batch, edit target: Batch) {
  for row in 0..rows {
    for k in 0..row_width { target[row][k] = source[row][k] }
  }
}

pub inline fn Generators.bits(self) -> Bits {
  var bits = [[i32(0); row_width]; rows]
  for row in 0..rows {
    for k in 0..row_width { bits[row][k] = i32.wrap(@a[row][k] +% @d[row][k]) }
  }

  bits
}

pub inline fn Generators.even_step(edit self) {
  for row in 0..rows {
    var change = [u32(0); row_width]
    for k in 0..row_width {
      s = @a[row][k] ^ @d[row][k] ^ (@even_b[row][k] <<% 9)
      change[k] = @d[row][k] ^ @even_b[row][k] ^ even_flip
      @even_b[row][k] = s
      @a[row][k] ^= change[k]
      @d[row][k] = change[k].rotate_left(11)
    }
  }
}

pub inline fn Generators.odd_step(edit self) {
  for row in 0..rows {
    var change = [u32(0); row_width]
    for k in 0..row_width {
      change[k] = odd_flip ^ (@odd_b[row][k] ^ @d[row][k])
      @a[row][k] ^= change[k]
      @odd_b[row][k] = @a[row][k] ^ @odd_b[row][k] ^ (@odd_b[row][k] <<% 9)
      @d[row][k] = change[k].rotate_left(11)
    }
  }
}

// Takes a step with no odd one after it, so that the next is even again.
pub inline fn Generators.lone_step(edit self) {
  @even_step()
  for row in 0..rows {
    for k in 0..row_width {
      (@even_b[row][k], @odd_b[row][k]) =
        (@odd_b[row][k] ^ odd_flip ^ even_flip, @even_b[row][k] ^ even_flip ^ odd_flip)
    }
  }
}

// The state with no bits flipped, so that a state of zeros steps to zeros.
pub const word_count = 4
pub type Words = [Batch; word_count]

pub inline fn Generators.words(self) -> Words {
  [flipped(@a, a_flip), flipped(@even_b, even_flip), flipped(@odd_b, odd_flip), @d]
}

pub inline fn Generators.of_words(words: Words) -> Generators {
  Generators {
    a: flipped(words[0], a_flip),
    even_b: flipped(words[1], even_flip),
    odd_b: flipped(words[2], odd_flip),
    d: words[3],
  }
}

inline fn flipped(batch: Batch, bits: u32) -> Batch {
  var changed = batches.filled(0)
  for row in 0..rows {
    for k in 0..row_width { changed[row][k] = batch[row][k] ^ bits }
  }

  changed
}
