// Shares the evaluations between polishing the best dip and exploring for others.
//
// A box is only split if it has a chance of beating the best value by some gain. The published
// method asks for a fixed fraction of the best value, so it polishes without end if that's near 0,
// and never closes in if that has a large constant in it. Here two gains take turns, so that a poor
// scale for either can only waste its share.

import ./outcomes { Outcomes }

// A fraction of how far the best value is below a typical one.
const exploring_gain = 1e-4

// A fraction of the best value, a little above its rounding errors.
const polishing_gain = 1e-12

// The search polishes for one spell after each real gain, and for one in every few after that.
const spell_points_per_axis = 50
const spells_per_polish = 4

// Remembers the best value, and how many points had been requested, at the last real gain.
pub type Pace { spell_points: Size, last_gain_value: F64 = F64.infinity(), last_gain_at: Size = 0 }

pub fn Pace.new(axis_count: Size) -> Pace {
  Pace { spell_points: spell_points_per_axis * max(axis_count, 1) }
}

// Returns the value that a box must have a chance of reaching to be split in this round.
pub fn Pace.next_target(edit self, tile_outcomes: Outcomes) -> F64 {
  best_tile_id = tile_outcomes.best_index else return F64.infinity()
  best = tile_outcomes.value(best_tile_id) else panic("the best point has a value")
  typical = tile_outcomes.typical_value() else panic("there's at least one value")
  real_gain = exploring_gain * (typical - best)
  if best + real_gain < @last_gain_value {
    @last_gain_value = best
    @last_gain_at = tile_outcomes.all.size
  }

  spell = (tile_outcomes.all.size - @last_gain_at) / @spell_points
  best - if spell % spells_per_polish == 0 { polishing_gain * best.abs() } else { real_gain }
}
