// The backlog and each camera's cards, with a column for every day of the trip.
import ../axes
import ../phrases
import ../plan { Plan, Stretch }
import ../trip { Day }
import ../words
import ./parts { CameraTag, percent }

// Past this many, a column's cards are too thin to draw one by one.
const most_cards_ruled = 20

// `ordinary` is the trip with no extraordinary day, and any backlog beyond its own is marked.
pub view TripChart(plan: Plan, days: [Day], ordinary: [Day], selected: Int, on.select: Int) {
  <figure class="chart" class.crowded={days.size > 45}>
    <div class="plot">
      <BacklogRow plan={plan} days={days} ordinary={ordinary}/>
      for index, camera in plan.cameras {
        <CameraRow plan={plan} days={days} camera={index}/>
      }
      <StretchRows plan={plan}/>
      <DayNumbers count={days.size}/>
      <div class="picker">
        for day in days key day.number {
          <button
            class="plain"
            class.big={day.kind is :big}
            tabindex="-1"
            aria-label="Day {day.number}"
            aria-pressed={day.number == selected}
            data-tip={summary(plan, day)}
            on.click={on.select(day.number)}
          ></button>
        }
      </div>
    </div>
    <figcaption class="legend">
      <span><i class="held"></i>"Held from an earlier day"</span>
      <span><i class="filled"></i>"Filled that day"</span>
      <span><i class="spare"></i>"Ready, unused"</span>
      <span><i class="short"></i>"Needed, but none left"</span>
      if days.any(day => day.kind is :rest) { <span><i class="no-filming"></i>"No filming"</span> }
      if days.any(day => plan.own_hours_on(day.number) is not none) {
        <span><i class="own-hours"></i>"A night with its own hours"</span>
      }
      if days.any(day => day.kind is :big) {
        <span><i class="extra"></i>"Backlog added by the extraordinary day (★)"</span>
      }
      if days.any(day => not day.misses.is_empty()) {
        <span>"Missed footage makes no work, so it isn't in the backlog."</span>
      }
      if phrases.full_drives_sentence(days) is some(sentence) { <span>{sentence}</span> }
    </figcaption>
  </figure>
}

fn summary(plan: Plan, day: Day) -> Text {
  left = if day.backlog() == 0 { "no" } else { "{words.duration(day.backlog())} of" }
  missed = if day.misses.is_empty() { "" } else { ", {words.size(day.megabytes_missed())} missed" }
  figures = "Day {day.number}: {words.size(day.megabytes_filmed())} filmed{missed}, {left} backlog"
  names = words.stretch_names(plan, day.number)
  if names.is_empty() {
    figures
  } else {
    "{figures}. {names}: {phrases.difference(plan, day.number)}"
  }
}

view BacklogRow(plan: Plan, days: [Day], ordinary: [Day]) {
  live longest = days.map(Day.backlog).max() else 0
  live scale = axes.time_scale(@longest)

  <h3 class="title">"Backlog when the {night_end(plan, days)}"</h3>
  <div class="bars backlog">
    <Bands plan={plan}/>
    for seconds in 0..=@scale.top by @scale.step {
      <span class="rule" style.bottom="{percent(seconds, @scale.top)}%">
        {words.duration(seconds)}
      </span>
    }
    if @longest == 0 {
      <p class="clear">"No backlog: every night ends with every card ready."</p>
    }
    for index, day in days key day.number {
      usual = min(day.backlog(), ordinary[index].backlog())
      <div class="column" data-day={day.number}>
        <Bar kind="usual" amount={usual} top={@scale.top}/>
        <Bar kind="extra" amount={day.backlog() - usual} top={@scale.top}/>
      </div>
    }
  </div>
}

fn night_end(plan: Plan, days: [Day]) -> Text {
  first = phrases.night_end(plan.camp_on(1))
  is_always_so = days.all(day => phrases.night_end(plan.camp_on(day.number)) == first)
  if is_always_so { first } else { "night's work ends" }
}

view CameraRow(plan: Plan, days: [Day], camera: Size) {
  live owned = plan.cameras[camera].cards
  live tallies = days.map(day => day.tally(plan, camera))
  live top = max(1, @owned + (@tallies.map(tally => tally.short).max() else 0))

  <h3 class="title">
    <CameraTag camera={camera}/>
    {words.camera_name(plan, camera)}
  </h3>
  <div
    class="bars cards camera-{camera}"
    class.ruled={@top <= most_cards_ruled}
    style.--cards={@top}
  >
    <Bands plan={plan}/>
    <span class="rule" style.bottom="{percent(@owned, @top)}%">{words.cards(@owned)}</span>
    for index, tally in @tallies key index {
      <div class="column" data-day={index + 1}>
        <Bar kind="held" amount={tally.held} top={@top}/>
        <Bar kind="filled" amount={tally.filled} top={@top}/>
        <Bar kind="spare" amount={tally.spare} top={@top}/>
        <Bar kind="short" amount={tally.short} top={@top}/>
      </div>
    }
  </div>
}

fn is_marked(plan: Plan, stretch: Stretch) -> Bool {
  stretch.differs() and stretch.first <= plan.days
}

view Bands(plan: Plan) {
  for stretch in plan.stretches {
    if is_marked(plan, stretch) { <Band stretch={stretch} days={plan.days}/> }
  }
}

// Stripes for no filming, and dots for nights with their own hours.
view Band(stretch: Stretch, days: Int) {
  <span
    class="band"
    class.no-filming={stretch.has_no_filming}
    class.own-hours={stretch.own_hours is not none}
    style.--before="{percent(stretch.first - 1, days)}%"
    style.--after="{percent(days - min(stretch.last, days), days)}%"
  ></span>
}

// A name doesn't fit in a day's column, so each stretch has a row of its own.
view StretchRows(plan: Plan) {
  if plan.stretches.any(stretch => is_marked(plan, stretch)) {
    <h3 class="title">"Days that differ"</h3>
  }
  for index, stretch in plan.stretches {
    if not is_marked(plan, stretch) { continue }
    <div class="stretch-row">
      <p style.--before="{percent(stretch.first - 1, plan.days)}%">
        <span><b>{words.stretch_name(plan, index)}</b> " {describe(plan, stretch)}"</span>
      </p>
      <div class="span"><Band stretch={stretch} days={plan.days}/></div>
    </div>
  }
}

fn describe(plan: Plan, stretch: Stretch) -> Text {
  (first, last) = (stretch.first, min(stretch.last, plan.days))
  var parts: List<Text> = [if first == last { "day {first}" } else { "days {first} to {last}" }]
  if stretch.has_no_filming { parts.push("no filming") }
  if stretch.own_hours is some(hours) {
    is_cut = plan.cuts_short(stretch) or plan.overrules(stretch)
    parts.push(
      if is_cut { "{phrases.generator(hours)}, not all counted" } else { phrases.generator(hours) }
    )
  }

  parts.join(", ")
}

view Bar(kind: Literal, amount: Int, top: Int) {
  <i class={kind} style.height="{percent(amount, top)}%"></i>
}

view DayNumbers(count: Int) {
  live wide_step = axes.day_step(count, 24)
  live narrow_step = axes.day_step(count, 10)

  <div class="numbers" aria-hidden="true">
    <span class="caption">"Day"</span>
    for day in 1..=count {
      <span>
        if day % @wide_step == 0 { <span class="wide-only">"{day}"</span> }
        if day % @narrow_step == 0 { <span class="narrow-only">"{day}"</span> }
      </span>
    }
  </div>
}
