// The backlog and each camera's cards, with a column for every day of the trip.
import ../axes
import ../plan { Camp, Plan }
import ../trip { Day }
import ../words
import ./parts { CameraTag, percent }

// Past this many, a column's cards are too thin to draw one by one.
const most_cards_ruled = 20

// `ordinary` is the trip with no extraordinary day, and any backlog beyond its own is marked.
pub view TripChart(plan: Plan, days: [Day], ordinary: [Day], selected: Int, on.select: Int) {
  <figure class="chart" class.crowded={days.size > 45}>
    <div class="plot">
      <BacklogRow camp={plan.camp} days={days} ordinary={ordinary}/>
      for index, camera in plan.cameras {
        <CameraRow plan={plan} days={days} camera={index}/>
      }
      <DayNumbers count={days.size}/>
      <div class="picker">
        for day in days key day.number {
          <button
            class="plain"
            class.big={day.kind is :big}
            tabindex="-1"
            aria-label="Day {day.number}"
            aria-pressed={day.number == selected}
            data-tip={summary(day)}
            on.click={on.select(day.number)}
          ></button>
        }
      </div>
    </div>
    <figcaption class="legend">
      <span><i class="held"></i>"Held from an earlier day"</span>
      <span><i class="filled"></i>"Filled that day"</span>
      <span><i class="spare"></i>"Ready, unused"</span>
      <span><i class="short"></i>"Needed, but none left"</span>
      if days.any(day => day.kind is :big) {
        <span><i class="extra"></i>"Backlog added by the extraordinary day (★)"</span>
      }
      if days.any(day => not day.misses.is_empty()) {
        <span>"Missed footage makes no work, so it isn't in the backlog."</span>
      }
    </figcaption>
  </figure>
}

fn summary(day: Day) -> Text {
  left = if day.backlog() == 0 { "no" } else { "{words.duration(day.backlog())} of" }
  missed = if day.misses.is_empty() { "" } else { ", {words.size(day.megabytes_missed())} missed" }
  "Day {day.number}: {words.size(day.megabytes_filmed())} filmed{missed}, {left} backlog"
}

view BacklogRow(camp: Camp, days: [Day], ordinary: [Day]) {
  live longest = days.map(Day.backlog).max() else 0
  live scale = axes.time_scale(@longest)

  <h3 class="title">"Backlog when the {words.night_end(camp)}"</h3>
  <div class="bars backlog">
    for seconds in 0..=@scale.top by @scale.step {
      <span class="rule" style.bottom="{percent(seconds, @scale.top)}%">
        {words.duration(seconds)}
      </span>
    }
    if @longest == 0 {
      <p class="clear">"No backlog: every night ends with every card ready."</p>
    }
    for index, day in days key day.number {
      usual = min(day.backlog(), ordinary[index].backlog())
      <div class="column" data-day={day.number}>
        <Bar kind="usual" amount={usual} top={@scale.top}/>
        <Bar kind="extra" amount={day.backlog() - usual} top={@scale.top}/>
      </div>
    }
  </div>
}

view CameraRow(plan: Plan, days: [Day], camera: Size) {
  live owned = plan.cameras[camera].cards
  live tallies = days.map(day => day.tally(plan, camera))
  live top = max(1, @owned + (@tallies.map(tally => tally.short).max() else 0))

  <h3 class="title">
    <CameraTag camera={camera}/>
    {words.camera_name(plan, camera)}
  </h3>
  <div
    class="bars cards camera-{camera}"
    class.ruled={@top <= most_cards_ruled}
    style.--cards={@top}
  >
    <span class="rule" style.bottom="{percent(@owned, @top)}%">{words.cards(@owned)}</span>
    for index, tally in @tallies key index {
      <div class="column" data-day={index + 1}>
        <Bar kind="held" amount={tally.held} top={@top}/>
        <Bar kind="filled" amount={tally.filled} top={@top}/>
        <Bar kind="spare" amount={tally.spare} top={@top}/>
        <Bar kind="short" amount={tally.short} top={@top}/>
      </div>
    }
  </div>
}

view Bar(kind: Literal, amount: Int, top: Int) {
  <i class={kind} style.height="{percent(amount, top)}%"></i>
}

view DayNumbers(count: Int) {
  live wide_step = axes.day_step(count, 24)
  live narrow_step = axes.day_step(count, 10)

  <div class="numbers" aria-hidden="true">
    <span class="caption">"Day"</span>
    for day in 1..=count {
      <span>
        if day % @wide_step == 0 { <span class="wide-only">"{day}"</span> }
        if day % @narrow_step == 0 { <span class="narrow-only">"{day}"</span> }
      </span>
    }
  </div>
}
