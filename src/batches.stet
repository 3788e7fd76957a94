// Trials run side by side, one in each SIMD lane. A batch has four vectors' worth, so that what's
// decided once for a count serves 64 trials.
import masks

pub const row_width = 16
pub const rows = 4
pub const width = rows * row_width

// A number for each lane of a vector.
//
// The compiler only uses AVX-512's full width in a function that has a variable of this size. An
// array of rows isn't enough, so don't fold such a variable away.
pub type Row = [u32; row_width]

// A number for each lane of a batch.
pub type Batch = [Row; rows]

pub inline fn filled(number: u32) -> Batch { [[number; row_width]; rows] }

pub inline fn filled_by(number_for: fn(Int) -> u32) -> Batch {
  claim every row in 0..rows {
    every k in 0..row_width { result[row][k] == number_for(row * row_width + k) }
  }

  var batch = filled(0)
  for row in 0..rows {
    for k in 0..row_width { batch[row][k] = number_for(row * row_width + k) }
  }

  batch
}

pub inline fn counting_from(first: u32) -> Batch {
  require first <= u32.max_value() - width
  claim every row in 0..rows {
    every k in 0..row_width { result[row][k] == first + row * row_width + k }
  }

  var batch = filled(0)
  for row in 0..rows {
    var numbers = [u32(0); row_width]
    for k in 0..row_width { numbers[k] = first + u32(row * row_width + k) }
    batch[row] = numbers
  }

  batch
}

pub inline fn at(batch: Batch, lane: Int) -> u32 { batch[lane / row_width][lane % row_width] }

// Some of a batch's lanes, as a bit for each.
pub type LaneSet = u64
pub const every_lane: LaneSet = u64.max_value()

pub inline fn has(set: LaneSet, lane: Int) -> Bool { (set >> lane) & 1 == 1 }

pub inline fn with_lane(set: LaneSet, lane: Int) -> LaneSet {
  claim every other in 0..width {
    has_bit(result, other) == (other == lane or has_bit(set, other))
  }

  set | (u64(1) << lane)
}

pub inline fn in_both(one: LaneSet, other: LaneSet) -> LaneSet {
  claim every lane in 0..width {
    has_bit(result, lane) == (has_bit(one, lane) and has_bit(other, lane))
  }

  one & other
}

pub inline fn without(set: LaneSet, other: LaneSet) -> LaneSet {
  claim every lane in 0..width {
    has_bit(result, lane) == (has_bit(set, lane) and not has_bit(other, lane))
  }

  set & ~other
}

pub inline fn first_lanes(count: Int) -> LaneSet {
  proved require 0 < count <= width
  claim every lane in 0..width { has_bit(result, lane) == (lane < count) }

  every_lane >> (width - count)
}

// How many of the lanes below `end` are in the set.
pub spec fn lanes_below(set: LaneSet, end: Int) -> Int {
  if end <= 0 { 0 } else { lanes_below(set, end - 1) + Int(has_bit(set, end - 1)) }
}

pub inline fn size(set: LaneSet) -> Int {
  claim result == lanes_below(set, width)

  set.count_ones()
}

// Returns the set if it has this lane, and otherwise all the other lanes.
pub inline fn same_side(set: LaneSet, lane: Int) -> LaneSet {
  claim every other in 0..width {
    has_bit(result, other) == (has_bit(set, other) == has_bit(set, lane))
  }

  if has(set, lane) { set } else { ~set }
}

// Adds the lanes of one row that a mask has.
pub inline fn with_row(set: LaneSet, row: Int, mask: u16) -> LaneSet {
  proved require 0 <= row < rows
  claim every other in 0..rows {
    every k in 0..row_width {
      has_bit(result, other * row_width + k)
        == (has_bit(set, other * row_width + k) or (other == row and has_bit(mask, k)))
    }
  }

  set | (u64(mask) << (row * row_width))
}

// `test` is given a row, and a place in it.
pub inline fn lanes_where(test: fn(Int, Int) -> Bool) -> LaneSet {
  claim every row in 0..rows {
    every k in 0..row_width { has_bit(result, row * row_width + k) == test(row, k) }
  }

  var set: LaneSet = 0
  for row in 0..rows {
    invariant every done in 0..rows {
      every k in 0..row_width {
        has_bit(set, done * row_width + k) == (done < row and test(done, k))
      }
    }

    set = with_row(set, row, masks.bitmask_x16(k => test(row, k)))
  }

  set
}
