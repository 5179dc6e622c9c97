// Runs long searches in which a third of the evaluations fail, which is the slowest case for the
// dips and the lower bound, one with thousands of descents, and one on log scales.

import math { tau }

import boxsearch { Bounds, ScaledBounds, Search }

// Rastrigin's function has a dip near each point whose numbers are whole. Its minimum is 0.
fn rastrigin(point: [F64]) -> F64 { point.sum(x => x * x + 10.0 - 10.0 * (tau * x).cos()) }

fn checked_search(parameter_count: Size, budget: Size) -> Search {
  var search = Search(List.filled(parameter_count, Bounds { low: -4.4, high: 5.4 }))
  var seen = Set<List<u64>>()
  search.run(budget, point => {
    seen.add(point.map(x => x.bits()))
    if seen.size % 3 == 0 { none } else { rastrigin(point) }
  })

  if seen.size != budget { panic("only {seen.size} different points were requested") }
  if search.dips().first() != search.best() { panic("the first dip isn't the best point") }

  bound = search.lower_bound(74.0 * F64(parameter_count).sqrt()) else panic("there's no bound")
  if not (bound <= 0.0) { panic("the bound {bound} is over the minimum") }
  search
}

fn ripples(point: [F64]) -> F64 { point.sum(x => 1e-5 * x * x - (tau * x).cos()) }

fn follow_every_dip() {
  var search = Search(List.filled(2, Bounds { low: -29.4, high: 30.4 }))
  search.run(300_000, point => ripples(point))
  started = search.follow(10_000, separation: 0.001)
  if started != 3600 { panic("followed {started} dips, and there are 3,600") }

  search.run(400_000, point => ripples(point))
  if search.descents().any(descent => descent.status is not :settled) {
    panic("a descent hasn't settled")
  }

  dips = search.dips(0.001)
  if dips.size != started { panic("{dips.size} dips are left") }
  if dips.any(dip => dip.point.any(x => (x - x.round()).abs() > 2e-5)) {
    panic("a dip is misplaced")
  }
}

fn search_decades() {
  var search =
    Search.with_scales(List.filled(2, ScaledBounds { low: 4e-5, high: 2.5e5, scale: :log }))
  search.run(1_000_000, point => rastrigin(point.map(x => x.log10())))
  dips = search.dips()
  if dips.size != 100 {
    panic("found {dips.size} dips in ten decades by ten, and there are 100")
  }

  if dips[0].point.any(x => not x.is_near(1.0, 1e-6)) { panic("the best is at {dips[0].point}") }
}

fn main() {
  dips = checked_search(2, 1_000_000).dips()
  if dips.size != 100 { panic("found {dips.size} dips, and there are 100") }
  if dips[0].value > 1e-9 { panic("the best value is only {dips[0].value}") }

  _ = checked_search(10, 20_000)
  follow_every_dip()
  search_decades()
}
