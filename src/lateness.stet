// Checks that no other order of the judges would have kept the result open longer. The searches
// aren't proved, but this is, and it shares none of their code.
import ./contest { Ballot, Contest, Mark }
import ./lineup
import ./rules { mark_for, scene, total }
import ./show { Show }

pub spec fn is_allowed(contest: Contest, order: [Ballot]) -> Bool {
  is_permutation(order, contest.ballots) and lineup.keeps_fixed_slots(order)
}

pub spec fn is_always_decided(contest: Contest, slot: Int, mark: Int, winner: Int) -> Bool {
  every order: List<Ballot> {
    if is_allowed(contest, order) { scene(contest, order, slot, mark).is_safe_for(winner) }
  }
}

// Reports whether every allowed order would be decided by the frame that decides `played`.
pub fn is_latest(contest: Contest, played: Show) -> Bool {
  claim if result {
    every slot, turn in played.turns {
      every step, frame in turn.frames {
        if frame.uncatchable is some(winner) and is_open_before(played, slot, step) {
          is_always_decided(contest, slot, frame.mark, winner)
        }
      }
    }
  }

  for slot, turn in played.turns {
    for frame in turn.frames {
      winner = frame.uncatchable else continue
      return is_clinched_in_any_order(contest, slot, frame.mark, winner)
    }
  }

  true
}

pub spec fn is_open_before(played: Show, slot: Int, step: Int) -> Bool {
  every earlier_slot, turn in played.turns {
    every earlier_step, frame in turn.frames {
      (earlier_slot, earlier_step) >= (slot, step) or frame.uncatchable is none
    }
  }
}

fn is_clinched_in_any_order(contest: Contest, slot: Size, mark: Mark, winner: Size) -> Bool {
  require slot < contest.ballots.size, winner < contest.entries.size
  claim if result { is_always_decided(contest, slot, mark, winner) }

  for rival in 0..contest.entries.size {
    invariant every order: List<Ballot> {
      if is_allowed(contest, order) {
        every beaten in 0..rival {
          beaten == winner
            or scene(contest, order, slot, mark).best_case(beaten)
              < scene(contest, order, slot, mark).worst_case(winner)
        }
      }
    }

    if rival != winner and not is_beaten_in_any_order(contest, Duel { winner, rival, slot }, mark) {
      return false
    }
  }

  prove every order: List<Ballot> {
    if is_allowed(contest, order) { scene(contest, order, slot, mark).is_safe_for(winner) }
  } by {
    rules.clinched_just_if_safe(contest, order, slot, mark, winner)
  }

  true
}

// The race between the winner and one rival, up to the turn in `slot`.
data Duel { winner: Size, rival: Size, slot: Size }

// How much a ballot adds to the winner's lead.
fn Duel.swing(self, ballot: Ballot) -> Int {
  Int(ballot.marks.get(@winner) else 0) - (ballot.marks.get(@rival) else 0)
}

// Suppose that every ballot before the slot had the swing `par`. This is the least that one ballot
// could change that lead by, wherever it's allowed to go.
fn Duel.least_change(self, ballot: Ballot, par: Swing) -> Int {
  match ballot.fixed_slot {
    some(fixed) => if fixed < @slot { @swing(ballot) - par } else { 0 }
    none => min(@swing(ballot) - par, 0)
  }
}

type Swing = Int where -0xffff_ffff <= it <= 0xffff_ffff

fn is_beaten_in_any_order(contest: Contest, duel: Duel, mark: Mark) -> Bool {
  require duel.slot < contest.ballots.size
  claim if result {
    every order: List<Ballot> {
      if is_allowed(contest, order) {
        scene(contest, order, duel.slot, mark).best_case(duel.rival)
          < scene(contest, order, duel.slot, mark).worst_case(duel.winner)
      }
    }
  }

  (lowest, top) = (contest.lowest_unread(mark), contest.top_mark())
  par = tightest_par(contest, duel)
  least_lead = duel.slot * par + contest.ballots.sum(ballot => duel.least_change(ballot, par))
  still_to_come = (contest.ballots.size - duel.slot - 1) * (top - contest.bottom_mark())
  is_held = contest.ballots.any(ballot => ballot.fixed_slot == duel.slot)
  is_beaten = contest.ballots.all(ballot => {
    may_speak = if is_held { ballot.fixed_slot == duel.slot } else { ballot.fixed_slot is none }
    not may_speak
      or least_lead - duel.least_change(ballot, par) + duel.swing_in_turn(ballot, mark, lowest, top)
        > still_to_come
  })

  prove every order: List<Ballot> {
    if is_beaten and is_allowed(contest, order) {
      scene(contest, order, duel.slot, mark).best_case(duel.rival)
        < scene(contest, order, duel.slot, mark).worst_case(duel.winner)
    }
  } by {
    lead_is_at_least(contest, order, duel, par)
    prove contest.ballots.has(order[duel.slot])
  }

  is_beaten
}

// What a ballot will add to the lead, once it's been read up to `mark`, if the rival gets the top
// mark where it still can, and the winner only the `lowest` that it's sure of.
fn Duel.swing_in_turn(self, ballot: Ballot, mark: Mark, lowest: Mark, top: Mark) -> Int {
  to_winner = ballot.marks.get(@winner) else 0
  to_rival = ballot.marks.get(@rival) else 0
  gained = if 0 < to_winner <= mark { to_winner } else { lowest }
  lost = if 0 < to_rival <= mark { to_rival } else if mark < top { top } else { 0 }
  Int(gained) - lost
}

// Any par gives a true bound. It's met exactly by the swing of the first free ballot that wouldn't
// fit before the slot, if those that favor the rival most went first.
fn tightest_par(contest: Contest, duel: Duel) -> Swing {
  swings = contest.ballots.filter(it => it.fixed_slot is none).map(it => duel.swing(it)).sorted()
  taken = contest.ballots.count(it => it.fixed_slot is some(fixed) and fixed < duel.slot)
  swings.get(duel.slot - taken) else contest.top_mark()
}

// Bounds the lead before the slot by a sum over all the ballots, which is the same in any order.
proof fn lead_is_at_least(contest: Contest, order: [Ballot], duel: Duel, par: Swing) {
  require is_allowed(contest, order), duel.slot < contest.ballots.size
  claim order.size == contest.ballots.size
  claim total(order[..duel.slot], duel.winner) - total(order[..duel.slot], duel.rival)
    >= duel.slot * par
      + contest.ballots.sum(it => duel.least_change(it, par))
      - duel.least_change(order[duel.slot], par)

  (earlier, later) = (order[..duel.slot], order[duel.slot + 1..])
  prove order.sum(it => duel.least_change(it, par))
    == earlier.sum(it => duel.least_change(it, par))
      + duel.least_change(order[duel.slot], par)
      + later.sum(it => duel.least_change(it, par))

  // A later ballot's term is never above 0, and an earlier one's is never above its real change.
  prove every it in later { duel.least_change(it, par) <= 0 }
  prove every it in earlier {
    duel.least_change(it, par) <= mark_for(it, duel.winner) - mark_for(it, duel.rival) - par
  }

  prove earlier.sum(it => duel.least_change(it, par))
    <= total(earlier, duel.winner) - total(earlier, duel.rival) - earlier.size * par
}
