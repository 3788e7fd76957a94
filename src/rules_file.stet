// Reads an election's rules from JSON.
import json { Json }
import ./invalid { Invalid }
import ./rules { Divisor, Party, Rules, TieRule, is_increasing }
import ./units { Percent }

data RulesFile {
  seats: Seats,
  divisors: Divisors,
  first_divisor: WrittenDivisor?,
  threshold_percent: ThresholdPercent = 0,
  party_threshold_percent: Map<Text, ThresholdPercent> = Map(),
  tie_rule: TieRule?,
  tie_order: List<Text>?,
}

RulesFile is Json

type Divisors = named(Text) | listed(List<WrittenDivisor>)
Divisors is Json { tag = :untagged }

// Each method's divisors start at 1, and go up by its step.
table Method   | step: Int {
  dhondt       | 1
  sainte_lague | 2
}

// A divisor's units are the whole number that the allocation uses. The cap on seats keeps the
// last of Sainte-Laguë's divisors in range.
type FourPlaces = Decimal(4)
type WrittenDivisor = FourPlaces where 0 < it <= 200_000
type Seats = Int where 1 <= it <= 100_000
type ThresholdPercent = Percent where 0 <= it < 100

// `parties` has the names from the counts, in order.
pub fn parse(text: Str, parties: [Text]) -> Rules {
  file = json.decode_strict<RulesFile>(text) catch e { fail Invalid { message: "{e}" } }
  for name, _ in file.party_threshold_percent {
    if not parties.has(name) {
      fail Invalid {
        message: "party_threshold_percent names \"{name}\", which has no column of votes",
      }
    }
  }

  ranks = tie_ranks(file, parties)

  // allow(slow-guard): it runs once, as the file is read.
  Rules {
    parties: List.filled_by(parties.size, party => Party {
      threshold: (file.party_threshold_percent.get(parties[party])
        else file.threshold_percent).units,
      tie_rank: ranks[party],
    }),
    divisors: divisors(file),
    tie_rule: file.tie_rule,
  }
}

fn divisors(file: RulesFile) -> List<Divisor> {
  var divisors = match file.divisors {
    :named(name) => {
      method = Method.from_name(name)
        else fail Invalid { message: "divisors must be \"dhondt\", \"sainte_lague\" or a list" }
      List.filled_by(file.seats, held => Divisor(FourPlaces(1 + method.step * held).units))
    }
    :listed(listed) => listed.map(divisor => Divisor(divisor.units))
  }

  if divisors.size < file.seats {
    fail Invalid { message: "divisors needs a number for each of the {file.seats} seats" }
  }

  if file.first_divisor is some(first) { divisors[0] = first.units }
  if not is_increasing(divisors) {
    fail Invalid { message: "each divisor must be greater than the one before it" }
  }

  divisors.truncate(file.seats)
  divisors
}

// A partial order is refused, since it would settle ties with the parties that it leaves out.
fn tie_ranks(file: RulesFile, parties: [Text]) -> List<u32> {
  order = file.tie_order else return List.filled(parties.size, 0)
  if order.size != parties.size {
    fail Invalid { message: "tie_order must name each party once" }
  }

  parties.map(name => {
    place = order.find(name) else fail Invalid { message: "tie_order leaves out \"{name}\"" }
    u32(order.size - place)
  })
}
