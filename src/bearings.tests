import ./samples { dhondt, election_of, red_against_blue, with_green_threshold }

fn percentages(election: Election, contest: Contest) -> List<Text> {
  bearings(election, contest).map(bearing => {
    "{election.counts.names.at(bearing.precinct)} {(bearing.share * 100.0).to_fixed(0)}"
  })
}

test "a precinct bears by its rate and the rivals' votes, scaled by their divisors" {
  rows =
    "red,100000,0,0,\nblue,0,100000,0,\ngreen,0,0,100000,\nexact,900000,0,0,0\nrough,100000,0,0,3"
  expect percentages(election_of(rows, dhondt(3, 2), rate: 1), red_against_blue)
    == ["rough 64", "blue 29", "red 7"]
}

test "every party's votes bear on a threshold, and its own the most" {
  election =
    election_of("red,100000,0,0,\ngreen,0,0,100000,", with_green_threshold(250_000), rate: 1)
  expect percentages(election, :threshold(2)) == ["green 90", "red 10"]
}

test "a short list of bearings is the start of the full one" (counts: [[u8; 3]; 12], most: u8) {
  var rows = "exact,1,1,1,0\n"
  for name, row in counts { rows.add("{name},{row[0] % 4},{row[1] % 4},{row[2]},\n") }
  election = election_of(rows, dhondt(3, 2), rate: 1)
  all = bearings(election, red_against_blue)
  expect all.size == counts.count(row => row[0] % 4 + row[1] % 4 > 0)
  expect all == all.sorted_by(bearing => (-bearing.share, bearing.precinct))

  listed = all.first_items(most % 6 + 1)
  var others_share = 0.0
  for bearing in all[listed.size..] { others_share += bearing.share }
  list = short_list(election, red_against_blue, most % 6 + 1)
  expect list.listed == listed and list.others == all.size - listed.size
  expect (list.others_share - others_share).abs() <= list.rounding
}

test "each precinct's share is its own, across blocks and rare kinds" {
  rows = List.filled_by(block_size + 50, name => "{name},{name % 700},0,0,\n").join("")
  variances = List.filled_by(block_size + 50, name => error_variance(name % 700, 1))
  var total = 0.0
  for variance in variances { total += variance }
  found = bearings(election_of(rows, dhondt(3, 2), rate: 1), red_against_blue)
  expect found.size == variances.count(variance => variance > 0.0)
  expect found.all(bearing => bearing.share == variances[bearing.precinct] / total)
}
