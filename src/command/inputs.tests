// Rules and counts that several of the command's tests use.

pub const example_rules: [u8] = embed "../../example/rules.json"
pub const example_counts: [u8] = embed "../../example/counts.csv"

pub const one_seat = `{"seats": 1, "divisors": "dhondt"}`
pub const one_seat_at_40_percent = `{"seats": 1, "divisors": "dhondt", "threshold_percent": 40}`
pub const two_seats = `{"seats": 2, "divisors": "dhondt"}`
pub const three_seats = `{"seats": 3, "divisors": "dhondt"}`
pub const red_wins_ties = `{"seats": 3, "divisors": "dhondt", "tie_order": ["Red", "Blue"]}`

// Red takes the last of three seats, by 620 votes to 590.
pub const four_precincts = """
  precinct,Red,Blue
  North,150,150
  East,200,180
  South,100,100
  West,170,160
  """

// Green is just below its threshold, and would win a seat if it qualified.
pub const green_could_win_rules =
  `{"seats": 20, "divisors": "sainte_lague", "threshold_percent": 5}`

pub const green_could_win_counts = """
  precinct,Red,Blue,Green
  North,500,300,100
  East,2000,1600,50
  South,1000,800,130
  West,900,700,100
  Hill,900,810,110
  """

// Green is just below its threshold, but would win nothing if it qualified.
pub const green_cannot_win_rules = `{"seats": 2, "divisors": "dhondt", "threshold_percent": 10}`
pub const green_cannot_win_counts = """
  precinct,Red,Blue,Green
  North,300,202,48
  South,200,200,50
  """
