const two_parties: List<Text> = ["Red", "Blue"]

test "it reads every kind of rule" {
  text = """
    \{
      "seats": 3, "divisors": "sainte_lague", "first_divisor": 1.4,
      "threshold_percent": 4.5, "party_threshold_percent": \{"Blue": 0},
      "tie_rule": "fewer_seats", "tie_order": ["Blue", "Red"]
    }
    """
  expect parse(text, two_parties) == Rules {
    parties: [Party { threshold: 45_000, tie_rank: 1 }, Party { threshold: 0, tie_rank: 2 }],
    divisors: [14_000, 30_000, 50_000],
    tie_rule: :fewer_seats,
  }
}

test "there's no threshold or tie rule unless one is given" {
  expect parse(`{"seats": 2, "divisors": "dhondt"}`, two_parties)
    == Rules { parties: [Party {}, Party {}], divisors: [10_000, 20_000] }
}

test "a list may have more divisors than there are seats" {
  expect parse(`{"seats": 2, "divisors": [1, 1.8661, 2.6879]}`, two_parties).divisors
    == [10_000, 18_661]
}

test "the most seats have divisors in range" {
  expect parse(`{"seats": 100000, "divisors": "sainte_lague"}`, two_parties).divisors.last()
    == 1_999_990_000
}

fn problem(members: Str) -> Text {
  _ = parse("\{{members}}", two_parties) catch e { return e.message }
  "none"
}

test problem {
  `"divisors": "dhondt"`                 => `"seats": is needed`
  `"seats": 0, "divisors": "dhondt"`     => `"seats": must be 1 to 100000`
  `"seats": 2, "divisors": "hare"`       => `divisors must be "dhondt", "sainte_lague" or a list`
  `"seats": 2, "divisors": []`           => "divisors needs a number for each of the 2 seats"
  `"seats": 2, "divisors": [0, 1]`       => `"divisors[0]": must be more than 0 and at most 200000`
  `"seats": 2, "divisors": [1, 1.00001]` => `"divisors[1]": must have at most 4 digits after the point`
  `"seats": 2, "divisors": [2, 2]`       => "each divisor must be greater than the one before it"
}

fn extra_problem(member: Str) -> Text { problem(`"seats": 2, "divisors": "dhondt", ` + member) }

test extra_problem {
  `"first_divisor": 2`                    => "each divisor must be greater than the one before it"
  `"treshold_percent": 5`                 => `line 1: treshold_percent isn't allowed here. Did you mean threshold_percent?`
  `"threshold_percent": 100`              => `"threshold_percent": must be at least 0 and less than 100`
  `"party_threshold_percent": {"red": 1}` => `party_threshold_percent names "red", which has no column of votes`
  `"tie_rule": "lots"`                    => `"tie_rule": must be more_votes or fewer_seats`
  `"tie_order": ["Red"]`                  => "tie_order must name each party once"
  `"tie_order": ["Red", "Red"]`           => `tie_order leaves out "Blue"`
}
