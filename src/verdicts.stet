// Decides whether a buyer may receive a lot.
import ./acceptance
import ./blockers { Blocker }
import ./buyers { Buyer }
import ./evidence { Fruit }

pub data Verdict { buyer: Str, blockers: List<Blocker> }

pub fn Verdict.is_permitted(self) -> Bool { @blockers.is_empty() }

// A harvest by itself is judged as a lot of one.
pub fn judge(lot: [Fruit], buyer: Buyer) -> Verdict {
  claim result.buyer == buyer.name
  claim result.is_permitted() == every fruit in lot { acceptance.accepts(buyer, fruit) }

  var found = List<Blocker>()
  for fruit in lot {
    for condition in buyer.conditions {
      if blockers.find(fruit, condition, buyer.season_starts) is some(blocker) {
        found.push(blocker)
      }
    }
  }

  Verdict { buyer: buyer.name, blockers: found }
}
