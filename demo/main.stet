// Calibrates a model of a ringing spring. Nearly every wrong frequency matches a few of the swings,
// so the error has many dips, and a downhill search would settle in the nearest. The boxes find the
// dips, and then descents finish the fit.

import boxsearch { Bounds, Request, Sample, Search }

const budget = 2000
const dip_count = 4

// The spring's position every quarter of a second, from when it was let go.
const measured: List<F64> = [
  1.01, -0.24, -0.84, 0.64, 0.49, -0.83, -0.04, 0.80, -0.36, -0.56, 0.61, 0.22, -0.68, 0.11, 0.59,
]

// Returns the root mean square error. The model fails if the spring is too damped to swing.
fn error(frequency: F64, damping: F64) -> F64? {
  if damping >= frequency { return none }

  swing = (frequency * frequency - damping * damping).sqrt()
  var total = 0.0
  for step, position in measured {
    time = F64(step) / 4.0
    total += ((-damping * time).exp() * (swing * time).cos() - position).powi(2)
  }

  (total / F64(measured.size)).sqrt()
}

fn describe(sample: Sample) -> Text {
  (frequency, damping) = (sample.point[0].to_fixed(2), sample.point[1].to_fixed(2))
  "frequency {frequency}, damping {damping}, error {sample.value.to_fixed(3)}"
}

// A batch's points could be evaluated side by side, and answered in any order.
fn answer(edit search: Search, batch: [Request]) {
  for request in batch {
    search.tell(request.id, error(request.point[0], request.point[1]))
  }
}

fn main() {
  var search = Search([Bounds { low: 0.0, high: 12.0 }, Bounds { low: 0.0, high: 0.3 }])
  while search.request_count() < budget {
    batch = search.ask(limit: budget - search.request_count())
    if batch.is_empty() { break }
    answer(edit search, batch)
  }

  Console.print("following {search.follow(dip_count)} dips")
  while search.descents().any(descent => descent.status is :going) {
    batch = search.ask()
    answer(edit search, batch)
  }

  for descent in search.descents() {
    Console.print(
      "from {describe(descent.start)}: {descent.status.name} after {descent.request_count} requests"
    )
  }

  for rank, dip in search.dips().first_items(dip_count) {
    Console.print("{if rank == 0 { "best" } else { "also" }}: {describe(dip)}")
  }

  // 2 is an estimate of the most that the error changes per unit of the parameters.
  if search.lower_bound(2.0) is some(bound) {
    Console.print("if the slope is at most 2, no error is below {bound.to_fixed(3)}")
  }
}
