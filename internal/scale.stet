// How lengths are measured along a parameter. The numbers themselves are always in its own units.

const ln_10 = F64(10).ln()

// On a log scale, equal ratios count as equal lengths, and every number has to be above zero.
pub type Scale = plain | log

// Returns how far it is up from one number to another. On a log scale that's in decades, so that
// powers of ten come out round.
pub fn Scale.length(self, from: F64, to: F64) -> F64 {
  match self {
    :plain => to - from
    :log => decades_between(from, to)
  }
}

// Moves a number up by a length.
pub fn Scale.moved(self, x: F64, length: F64) -> F64 {
  match self {
    :plain => x + length
    :log => plus_decades(x, length)
  }
}

// Close numbers can have the same log, and the ratio of distant ones can overflow. So each of these
// two has one way for short lengths and another for long ones.
fn decades_between(from: F64, to: F64) -> F64 {
  gain = (to - from) / from
  if gain.abs() < 0.5 { gain.log1p() / ln_10 } else { to.log10() - from.log10() }
}

fn plus_decades(x: F64, decades: F64) -> F64 {
  if decades.abs() < 0.25 {
    x + x * (decades * ln_10).expm1()
  } else {
    F64(10).pow(x.log10() + decades)
  }
}
