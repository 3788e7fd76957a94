{
  "seats": 15,
  "divisors": "sainte_lague",
  "first_divisor": 1.4,
  "threshold_percent": 5,
  "party_threshold_percent": {"Islanders": 0},
  "tie_rule": "more_votes"
}
