// One party's counts, packed into about a byte for each precinct.
//
// Many precincts have the same count and error rate. Each such pair is a *kind*, which is stored
// once, so whatever depends only on the pair is also worked out once.
import ./counts { Count, ErrorRate, Percent }

pub type Kind { votes: u32, rate_units: u32 }

pub fn Kind.new(count: Count, rate: ErrorRate) -> Kind {
  Kind { votes: u32(count), rate_units: u32(rate.units) }
}

pub fn Kind.count(self) -> Count { Count(@votes) }
pub fn Kind.rate(self) -> ErrorRate { ErrorRate(Percent.units(@rate_units)) }

pub const block_size = 2048

// Stands for a kind whose number doesn't fit in a byte.
pub const escape = 255

// A run of precincts. Each has a code, which is its kind's number or `escape`. `escaped` has the
// number for each escape, in order.
pub data Block { codes: List<u8> = [], escaped: List<u32> = [] }

// Past this many, a new kind isn't remembered for reuse. Precincts that each have a rate of their
// own would fill the table for nothing.
const most_remembered = 4096

pub type Column {
  pub readonly kinds: List<Kind> = [],
  pub readonly blocks: List<Block> = [],
  pub readonly total: Int = 0,
  numbers: Map<Kind, Size> = Map(),
  guesses: [u8; 256] = [0; 256],  // by a count's low byte, to save most lookups in `numbers`
}

pub fn Column.new() -> Column { Column {} }

pub inline fn Column.push(edit self, kind: Kind) {
  number = @number_of(kind)
  if @blocks.is_empty() or @blocks[@blocks.size - 1].codes.size == block_size {
    @blocks.push(Block {})
  }

  edit block = @blocks[@blocks.size - 1]
  block.codes.push(u8(min(number, escape)))
  if number >= escape { block.escaped.push(u32(number)) }
  @total += kind.votes
}

inline fn Column.number_of(edit self, kind: Kind) -> Size {
  guess = Size(@guesses[kind.votes % 256])
  if guess < @kinds.size and @kinds[guess] == kind { return guess }
  number = @numbers.get(kind) else @add_kind(kind)
  if number < escape { @guesses[kind.votes % 256] = u8(number) }
  number
}

fn Column.add_kind(edit self, kind: Kind) -> Size {
  number = @kinds.size
  @kinds.push(kind)
  if number < most_remembered { @numbers[kind] = number }
  number
}

pub fn Column.at(self, precinct: Size) -> Kind {
  block = @blocks[precinct / block_size]
  place = precinct % block_size
  if block.codes[place] != escape { return @kinds[Int(block.codes[place])] }
  @kinds[Int(block.escaped[block.codes[..place].count(code => code == escape)])]
}

// Passes each precinct's place in the block, and the number of its kind.
pub inline fn Block.each(self, visit: fn(Size, Size)) {
  var escapes = 0
  for place, code in @codes {
    var number = Size(code)
    if code == escape {
      number = @escaped[escapes]
      escapes += 1
    }

    visit(place, number)
  }
}

// Passes each precinct's position, and the number of its kind.
pub inline fn Column.each(self, visit: fn(Size, Size)) {
  for index, block in @blocks {
    block.each((place, number) => visit(index * block_size + place, number))
  }
}
