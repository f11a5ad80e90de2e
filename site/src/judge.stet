// The judge comes round at closing time, to the real afternoon and to each rehearsal of it.
import ./afternoon { Afternoon }
import ./challenges { Challenge }

// Whether it has the wanted odds, has sold the wanted turns, and has never had a shelf emptied.
pub spec fn deserves(afternoon: Afternoon, challenge: Challenge) -> Bool {
  challenge.is_posted_at(afternoon.booth)
    and afternoon.wins.size >= challenge.turns
    and afternoon.emptied.is_empty()
}

// The challenge that a finished afternoon wins. Only the entry is judged.
pub spec fn verdict(afternoon: Afternoon, entry: Challenge?) -> Challenge? {
  if entry is some(challenge) and deserves(afternoon, challenge) { entry } else { none }
}

pub spec fn purse_for(won: Challenge?) -> Int { won?.purse else 0 }

// Why a challenge isn't won. The afternoon has the particulars.
pub type Fault = wrong_odds | too_few_turns | emptied_shelf

pub fn faults(afternoon: Afternoon, challenge: Challenge) -> List<Fault> {
  claim result.has(:wrong_odds) == not challenge.is_posted_at(afternoon.booth)
  claim result.has(:too_few_turns) == (afternoon.turns_sold() < challenge.turns)
  claim result.has(:emptied_shelf) == not afternoon.emptied.is_empty()

  var found = List<Fault>()
  if not challenge.is_met_by(afternoon.booth) { found.push(:wrong_odds) }
  if afternoon.turns_sold() < challenge.turns { found.push(:too_few_turns) }
  if not afternoon.emptied.is_empty() { found.push(:emptied_shelf) }
  found
}

// Takes the packing fee, and then pays the purse if the entry is won. Returns what was won.
pub fn settle(edit afternoon: Afternoon, entry: Challenge?) -> Challenge? {
  require afternoon.booth.falling.is_empty()
  claim result == verdict(old afternoon, entry)
  claim afternoon.is_packed_from(old afternoon, purse_for(result))

  afternoon.pay_packing_fee() catch _ { panic("a marble was left falling") }
  challenge = try entry
  if not faults(afternoon, challenge).is_empty() { return none }
  afternoon.take_purse(challenge.purse)
  challenge
}
