// Checks that no other order of the judges would have kept the result open longer. The searches
// aren't proved, but this is, and it shares none of their code.
import ./contest { Ballot, Contest, Mark }
import ./lineup
import ./rules { mark_for, scene, total }
import ./show { Show }

pub spec fn is_allowed(contest: Contest, order: [Ballot]) -> Bool {
  is_permutation(order, contest.ballots) and lineup.keeps_fixed_slots(order)
}

pub spec fn is_always_decided(contest: Contest, slot: Int, mark: Int, winner: Int) -> Bool {
  every order: List<Ballot> {
    if is_allowed(contest, order) { scene(contest, order, slot, mark).is_safe_for(winner) }
  }
}

// Reports whether every allowed order would be decided by the frame that decides `played`.
pub fn is_latest(contest: Contest, played: Show) -> Bool {
  claim if result {
    every slot, turn in played.turns {
      every step, frame in turn.frames {
        if frame.uncatchable is some(winner) and is_open_before(played, slot, step) {
          is_always_decided(contest, slot, frame.mark, winner)
        }
      }
    }
  }

  for slot, turn in played.turns {
    for frame in turn.frames {
      winner = frame.uncatchable else continue
      return is_clinched_in_any_order(contest, slot, frame.mark, winner)
    }
  }

  true
}

pub spec fn is_open_before(played: Show, slot: Int, step: Int) -> Bool {
  every earlier_slot, turn in played.turns {
    every earlier_step, frame in turn.frames {
      (earlier_slot, earlier_step) >= (slot, step) or frame.uncatchable is none
    }
  }
}

fn is_clinched_in_any_order(contest: Contest, slot: Size, mark: Mark, winner: Size) -> Bool {
  require slot < contest.ballots.size, winner < contest.entries.size
  claim if result { is_always_decided(contest, slot, mark, winner) }

  for rival in 0..contest.entries.size {
    invariant every order: List<Ballot> {
      if is_allowed(contest, order) {
        every beaten in 0..rival {
          beaten == winner
            or scene(contest, order, slot, mark).best_case(beaten)
              < scene(contest, order, slot, mark).worst_case(winner)
        }
      }
    }

    if rival != winner and not is_beaten_in_any_order(contest, Duel { winner, rival, slot }, mark) {
      return false
    }
  }

  prove every order: List<Ballot> {
    if is_allowed(contest, order) { scene(contest, order, slot, mark).is_safe_for(winner) }
  } by {
    rules.clinched_just_if_safe(contest, order, slot, mark, winner)
  }

  true
}

// The race between the winner and one rival, up to the turn in `slot`.
data Duel { winner: Size, rival: Size, slot: Size }

// What a ballot will add to the winner's lead, once it's been read up to `mark`, if the rival gets
// the top mark where it still can, and the winner only the lowest that it's sure of.
fn Duel.swing(self, contest: Contest, ballot: Ballot, mark: Mark) -> Int {
  to_winner = ballot.marks.get(@winner) else 0
  to_rival = ballot.marks.get(@rival) else 0
  lowest = ballot.if_allowed(@winner, contest.lowest_unread(ballot, mark))
  highest =
    ballot.if_allowed(@rival, if mark < contest.top_mark() { contest.top_mark() } else { 0 })
  gained = if 0 < to_winner <= mark { to_winner } else { lowest }
  lost = if 0 < to_rival <= mark { to_rival } else { highest }
  Int(gained) - lost
}

// How much reading the whole of a ballot adds to the lead that the winner is sure of.
fn Duel.gain(self, contest: Contest, ballot: Ballot) -> Gain {
  @swing(contest, ballot, contest.top_mark()) - @swing(contest, ballot, 0)
}

// Suppose that every ballot before the slot had the gain `par`. This is the least that one ballot
// could change that lead by, wherever it's allowed to go.
fn Duel.least_change(self, contest: Contest, ballot: Ballot, par: Gain) -> Int {
  match ballot.fixed_slot {
    some(fixed) => if fixed < @slot { @gain(contest, ballot) - par } else { 0 }
    none => min(@gain(contest, ballot) - par, 0)
  }
}

type Gain = Int where -2 * 0xffff_ffff <= it <= 2 * 0xffff_ffff

fn is_beaten_in_any_order(contest: Contest, duel: Duel, mark: Mark) -> Bool {
  require duel.slot < contest.ballots.size
  claim if result {
    every order: List<Ballot> {
      if is_allowed(contest, order) {
        scene(contest, order, duel.slot, mark).best_case(duel.rival)
          < scene(contest, order, duel.slot, mark).worst_case(duel.winner)
      }
    }
  }

  par = tightest_par(contest, duel)
  least_lead = contest.ballots.sum(ballot => duel.swing(contest, ballot, 0))
    + duel.slot * par
    + contest.ballots.sum(ballot => duel.least_change(contest, ballot, par))
  is_held = contest.ballots.any(ballot => ballot.fixed_slot == duel.slot)
  is_beaten = contest.ballots.all(ballot => {
    may_speak = if is_held { ballot.fixed_slot == duel.slot } else { ballot.fixed_slot is none }
    in_turn = duel.swing(contest, ballot, mark) - duel.swing(contest, ballot, 0)
    not may_speak or least_lead - duel.least_change(contest, ballot, par) + in_turn > 0
  })

  prove every order: List<Ballot> {
    if is_beaten and is_allowed(contest, order) {
      scene(contest, order, duel.slot, mark).best_case(duel.rival)
        < scene(contest, order, duel.slot, mark).worst_case(duel.winner)
    }
  } by {
    lead_is_at_least(contest, order, duel, par)
    sure_lead_is_a_sum(contest, order, duel, mark)
    prove contest.ballots.has(order[duel.slot])
  }

  is_beaten
}

// Any par gives a true bound. It's met exactly by the gain of the first free ballot that wouldn't
// fit before the slot, if those with the least went first.
fn tightest_par(contest: Contest, duel: Duel) -> Gain {
  free = contest.ballots.filter(it => it.fixed_slot is none)
  gains = free.map(it => duel.gain(contest, it)).sorted()
  taken = contest.ballots.count(it => it.fixed_slot is some(fixed) and fixed < duel.slot)
  gains.get(duel.slot - taken) else (2 * Int(contest.top_mark()))
}

// Bounds the gains before the slot by a sum over all the ballots, which is the same in any order.
proof fn lead_is_at_least(contest: Contest, order: [Ballot], duel: Duel, par: Gain) {
  require is_allowed(contest, order), duel.slot < contest.ballots.size
  claim order.size == contest.ballots.size
  claim order[..duel.slot].sum(it => duel.gain(contest, it))
    >= duel.slot * par
      + contest.ballots.sum(it => duel.least_change(contest, it, par))
      - duel.least_change(contest, order[duel.slot], par)

  (earlier, later) = (order[..duel.slot], order[duel.slot + 1..])
  prove order.sum(it => duel.least_change(contest, it, par))
    == earlier.sum(it => duel.least_change(contest, it, par))
      + duel.least_change(contest, order[duel.slot], par)
      + later.sum(it => duel.least_change(contest, it, par))

  // A later ballot's term is never above 0.
  prove every it in later { duel.least_change(contest, it, par) <= 0 }

  // An earlier one's is never above its real change.
  prove every it in earlier {
    duel.least_change(contest, it, par) <= duel.gain(contest, it) - par
  }

  prove earlier.sum(it => duel.least_change(contest, it, par))
    <= earlier.sum(it => duel.gain(contest, it)) - earlier.size * par
}

// The lead that the winner is sure of starts as the swings of all the ballots unread. It grows by
// the gain of each that's been read, and by part of the one in the slot.
proof fn sure_lead_is_a_sum(contest: Contest, order: [Ballot], duel: Duel, mark: Mark) {
  require is_allowed(contest, order), duel.slot < contest.ballots.size

  spec now = scene(contest, order, duel.slot, mark)
  claim order.size == contest.ballots.size
  claim now.worst_case(duel.winner) - now.best_case(duel.rival)
    == contest.ballots.sum(it => duel.swing(contest, it, 0))
      + order[..duel.slot].sum(it => duel.gain(contest, it))
      + duel.swing(contest, order[duel.slot], mark)
      - duel.swing(contest, order[duel.slot], 0)

  (earlier, later) = (order[..duel.slot], order[duel.slot + 1..])
  prove every it in order { contest.ballots.has(it) }
  prove order.sum(it => duel.swing(contest, it, 0))
    == earlier.sum(it => duel.swing(contest, it, 0))
      + duel.swing(contest, order[duel.slot], 0)
      + later.sum(it => duel.swing(contest, it, 0))
  prove every it in earlier {
    duel.gain(contest, it) + duel.swing(contest, it, 0)
      == mark_for(it, duel.winner) - mark_for(it, duel.rival)
  }

  prove earlier.sum(it => duel.gain(contest, it)) + earlier.sum(it => duel.swing(contest, it, 0))
    == total(earlier, duel.winner) - total(earlier, duel.rival)
  prove every it in later {
    duel.swing(contest, it, 0)
      == rules.least_from(it, duel.winner, now.bottom_mark)
        - rules.most_from(it, duel.rival, now.top_mark)
  }

  prove later.sum(it => duel.swing(contest, it, 0))
    == now.least_from_later(duel.winner) - now.most_from_later(duel.rival)
}
