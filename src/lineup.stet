// The order in which the judges are revealed. An order lists the judge for each slot.
import ./contest { Ballot, Contest }

// Returns the judges whose slots aren't fixed.
pub fn free_judges(ballots: [Ballot]) -> List<Size> {
  var judges = List<Size>()
  for judge, ballot in ballots {
    if ballot.fixed_slot is none { judges.push(judge) }
  }

  judges
}

// Returns the judge who is fixed in each slot, if there is one.
pub fn slot_holders(ballots: [Ballot]) -> List<Size?> {
  var holders = List<Size?>.filled(ballots.size, none)
  for judge, ballot in ballots {
    if ballot.fixed_slot is some(slot) { holders[slot] = judge }
  }

  holders
}

// Returns the order that has the fixed judges in their slots, and `free` in the gaps between them.
pub fn around_fixed(ballots: [Ballot], free: [Size]) -> List<Size> {
  var order = List<Size>(), used = 0
  for holder in slot_holders(ballots) {
    order.push(holder else free[used])
    if holder is none { used += 1 }
  }

  order
}

pub spec fn keeps_fixed_slots(ballots: [Ballot]) -> Bool {
  every slot, ballot in ballots { ballot.fixed_slot is none or ballot.fixed_slot == slot }
}

// Returns the contest with its ballots in `order`. They're sorted into it and not picked by it, so
// that no mistake in a search could lose or repeat one.
pub fn arrange(contest: Contest, order: [Size]) -> Contest {
  claim is_permutation(result.ballots, contest.ballots)
  claim identical(result, Contest { ..contest, ballots: result.ballots })
  claim keeps_fixed_slots(result.ballots)

  var slotted = List.filled_by(contest.ballots.size, judge => {
    slot = order.find(judge) else panic("every judge has a slot")
    (slot, contest.ballots[judge])
  })

  slotted.sort_by(pair => pair.0)
  ballots = slotted.map(pair => pair.1)

  for slot, ballot in ballots {
    if ballot.fixed_slot is some(fixed) and fixed != slot { panic("a fixed judge was moved") }
  }

  Contest { ..contest, ballots }
}
