// Round numbers for a chart's scales.

// The backlog's scale, in seconds. It has a line at each `step`, up to `top`.
pub data TimeScale { step: Int, top: Int }

// Has at most four steps, and never less than an hour.
pub fn time_scale(longest: Size) -> TimeScale {
  claim result.top >= longest

  var minutes = 15
  while minutes * 60 * 4 < longest { minutes *= 2 }
  step = minutes * 60
  TimeScale { step, top: max(3600, longest.ceil_div(step) * step) }
}

// The gap between the days that are numbered, so that at most `labels` of them are.
pub fn day_step(days: Int, labels: Int) -> Int {
  [1, 2, 5, 10].first_where(step => days <= step * labels) else 20
}

expect time_scale(0) == TimeScale { step: 900, top: 3600 }
expect time_scale(8100) == TimeScale { step: 3600, top: 10_800 }
expect [6, 21, 120].map(days => day_step(days, 10)) == [1, 5, 20]
