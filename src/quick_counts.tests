import random

fn read_in_pieces(text: [u8], size: Size, default_rate: ErrorRate?) -> Counts? {
  var reader = Reader { default_rate }
  {
    for piece in text.chunks(size) { reader.add(piece) }
    some(reader.finish())
  } catch _ {
    none
  }
}

fn read_plainly(text: [u8], default_rate: ErrorRate?) -> Counts? {
  counts_file.parse(try text.utf8(), default_rate) catch _ { return none }
}

const example: [u8] = embed "../example/counts.csv"

test "it reads ordinary files as the plain reader does, wherever they're cut" {
  text = each(
    example,
    "\u{feff}Red, Precinct ,error_percent\r\n\r\n 1 ,\"Mill, \"\"East\"\"\",\r\n\n\"2\",Quaÿ, 2.5".bytes,
  )
  found = read_in_pieces(text, each(1, 7, 1000), 1)
  expect found is not none and found == read_plainly(text, 1)
}

test "it gives up on a mistake" {
  rows =
    each("", "A,1\nB,2\n A,3", "A,1,2", "A", ",1", "A,2000000000\nB,1", "A,1\r", "A,-1", "\"A,1")
  expect read_in_pieces("precinct,Red\n{rows}", 5, 1) is none
  expect read_in_pieces("precinct,Red\nA,1", 5, none) is none
  expect read_in_pieces(concat(["precinct,Red\nA", [0xff], ",1"]), 5, 1) is none
}

const odd_parts: List<Text> = [
  ",",
  "\"",
  "\"\"",
  "\r",
  "\n",
  "\r\n",
  " ",
  "\t",
  "\u{feff}",
  "é",
  "7",
  ".",
  "A",
  "\"3\"",
  "+",
]

test "whatever it accepts, the plain reader reads the same way" (seed: Int) {
  var rng = random.new(seed)
  for _ in 0..30 {
    var text = copy "Red,precinct,error_percent,Blue\n1,A,,2\r\n30,\"AA\",5,4\n5,B,1,\"6\"\n".bytes
    for _ in 0..rng.between(1, 2) {
      at = rng.between(if rng.chance(0.8) { 31 } else { 0 }, text.size)
      end = min(at + rng.below(2), text.size)
      text = concat([text[..at], odd_parts[rng.below(odd_parts.size)], text[end..]])
    }

    default_rate: ErrorRate? = if rng.chance(0.9) { 3 } else { none }
    found = read_in_pieces(text, rng.between(1, 40), default_rate)
    if found is not none { expect found == read_plainly(text, default_rate) }
  }
}
