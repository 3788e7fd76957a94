// One party's counts, packed into about a byte for each precinct.
//
// Many precincts have the same count and error rate. Each such pair is a *kind*, which is stored
// once, so whatever depends only on the pair is also worked out once.
import ./units { Count, ErrorRate, Percent, max_reported_votes, million }

pub type Kind { votes: u32, rate_units: u32 }
  claim @votes <= max_reported_votes and @rate_units <= million

pub fn Kind.new(count: Count, rate: ErrorRate) -> Kind {
  claim result.count() == count and result.rate() == rate

  Kind { votes: u32(count), rate_units: u32(rate.units) }
}

pub fn Kind.count(self) -> Count { Count(@votes) }
pub fn Kind.rate(self) -> ErrorRate { ErrorRate(Percent.units(@rate_units)) }

pub const block_size = 2048

// Stands for a kind whose number doesn't fit in a byte.
pub const escape = 255

// A run of precincts. Each has a code, which is its kind's number or `escape`. `escaped` has the
// number for each escape, in order.
pub data Block { codes: List<u8> = [], escaped: List<u32> = [] }

// The number of each precinct's kind.
pub spec fn Block.numbers(self) -> [Int] {
  opaque

  claim result.size == @codes.size
  claim every place in 0..@codes.size { result[place] == @number_at(place) }

  range_list(0, @codes.size).map(place => @number_at(place))
}

pub spec fn Block.number_at(self, place: Int) -> Int {
  require 0 <= place < @codes.size

  if @codes[place] != escape { return @codes[place] }
  @escaped.get(@escapes_before(place)) else 0
}

pub spec fn Block.escapes_before(self, place: Int) -> Int {
  require 0 <= place <= @codes.size

  @codes[..place].count(code => code == escape)
}

// Each of its codes stands for one of this many kinds.
pub spec fn Block.is_whole(self, kind_count: Int) -> Bool {
  0 < @codes.size <= block_size
    and @escaped.size == @escapes_before(@codes.size)
    and every number in @numbers() { 0 <= number < kind_count }
}

// Past this many, a new kind isn't remembered for reuse. Precincts that each have a rate of their
// own would fill the table for nothing.
const most_remembered = 4096

pub type Column {
  pub readonly kinds: List<Kind> = [],
  pub readonly blocks: List<Block> = [],
  pub readonly total: Int = 0,
  numbers: Map<Kind, Size> = Map(),
  guesses: [u8; 256] = [0; 256],  // by a count's low byte, to save most lookups in `numbers`
}
  claim every block in @blocks { block.is_whole(@kinds.size) }
  claim every index in 0..@blocks.size - 1 { @blocks[index].codes.size == block_size }
  claim @total == unpacked(@kinds, @blocks).sum(kind => kind.count())
  claim every kind, number in @numbers { @kinds.get(number) == kind }

// Each precinct's count and rate. Every claim about a column is about these.
pub spec fn Column.entries(self) -> [Kind] { unpacked(@kinds, @blocks) }

spec fn precincts_in(blocks: [Block]) -> Int {
  if blocks.last() is some(last) { (blocks.size - 1) * block_size + last.codes.size } else { 0 }
}

pub spec fn unpacked(kinds: [Kind], blocks: [Block]) -> [Kind] {
  opaque

  claim result.size == precincts_in(blocks)
  claim every precinct in 0..result.size { result[precinct] == kind_at(kinds, blocks, precinct) }

  range_list(0, precincts_in(blocks)).map(precinct => kind_at(kinds, blocks, precinct))
}

pub spec fn kind_at(kinds: [Kind], blocks: [Block], precinct: Int) -> Kind {
  if blocks.get(precinct / block_size) is some(block)
      and block.numbers().get(precinct % block_size) is some(number)
      and kinds.get(number) is some(kind) {
    return kind
  }

  Kind { votes: 0, rate_units: 0 }
}

pub fn Column.new() -> Column {
  claim result.entries().is_empty()

  Column {}
}

pub inline fn Column.push(edit self, kind: Kind) {
  claim @entries() == (old self).entries() + [kind]

  number = @number_of(kind)
  if @blocks.is_empty() or @blocks[@blocks.size - 1].codes.size == block_size {
    @blocks.push(Block {})
  }

  @blocks[@blocks.size - 1].push(number)
  @total += kind.votes
  prove unpacked(@kinds, @blocks) == (old self).entries() + [kind]
}

inline fn Block.push(edit self, number: Size) {
  proved require @escaped.size == @escapes_before(@codes.size)
  claim @escaped.size == @escapes_before(@codes.size)
  claim @codes.size == old @codes.size + 1 and @numbers() == (old self).numbers() + [number]

  @codes.push(u8(min(number, escape)))
  if number >= escape { @escaped.push(u32(number)) }
}

inline fn Column.number_of(edit self, kind: Kind) -> Size {
  claim @kinds.get(result) == kind and @entries() == (old self).entries()

  guess = Size(@guesses[kind.votes % 256])
  if guess < @kinds.size and @kinds[guess] == kind { return guess }
  number = @numbers.get(kind) else @add_kind(kind)
  if number < escape { @guesses[kind.votes % 256] = u8(number) }
  number
}

fn Column.add_kind(edit self, kind: Kind) -> Size {
  claim @kinds.get(result) == kind and @entries() == (old self).entries()

  number = @kinds.size
  @kinds.push(kind)
  if number < most_remembered { @numbers[kind] = number }
  prove unpacked(@kinds, @blocks) == (old self).entries()
  number
}

pub fn Column.at(self, precinct: Size) -> Kind {
  claim result == @entries()[precinct]

  block = @blocks[precinct / block_size]
  place = precinct % block_size
  if block.codes[place] != escape { return @kinds[Int(block.codes[place])] }
  @kinds[Int(block.escaped[block.codes[..place].count(code => code == escape)])]
}

// Returns the number of the kind at a place, for a caller that goes through the block in order.
inline fn Block.next_number(self, place: Size, edit escapes: Int) -> Size {
  proved require place < @codes.size and escapes == @escapes_before(place)
  claim result == @numbers()[place] and escapes == @escapes_before(place + 1)

  code = @codes[place]
  if code != escape { return code }
  escapes += 1
  @escaped[escapes - 1]
}

// Passes each precinct's place in the block, and the number of its kind.
pub inline fn Block.each(self, visit: fn(Size, Size)) {
  var escapes = 0
  for place in 0..@codes.size { visit(place, @next_number(place, edit escapes)) }
}

pub fn Column.size(self) -> Size {
  claim result == @entries().size

  if @blocks.last() is some(last) { (@blocks.size - 1) * block_size + last.codes.size } else { 0 }
}

// Passes each precinct's position, and the number of its kind. It has one loop, so that a closure's
// invariant can name the position.
pub inline fn Column.each(self, visit: fn(Int, Size)) {
  var escapes = 0
  for precinct in 0..@size() {
    invariant precinct % block_size == 0
      or escapes == @blocks[precinct / block_size].escapes_before(precinct % block_size)

    if precinct % block_size == 0 { escapes = 0 }
    number = @blocks[precinct / block_size].next_number(precinct % block_size, edit escapes)
    prove @kinds.get(number) == @entries()[precinct]
    visit(precinct, number)
  }
}
