// The answer at the top of the page: whether the cards last, and why.
import icons { Icon }
import ../footage { Haul }
import ../forecast { Forecast, Offer }
import ../outlook
import ../phrases { on_a_usual_night }
import ../plan { Plan, max_cards }
import ../trip
import ../words
import ./parts { percent }
import ./remedy_button { RemedyButton }
import ./undo { Revision }

pub view Verdict(forecast: Forecast, on.revise: Revision, on.show_big_day) {
  live offered = forecast.offer.remedies()

  <section class="panel verdict" data-tone={forecast.tone()} aria-label="Verdict" tabindex="-1">
    <div role="status">
      <h2>{headline(forecast)}</h2>
      <p class="reason">"{balance(forecast.plan)} {consequence(forecast)}"</p>
      if forecast.blames_stretches {
        <p class="reason">"The cards would last without the stretches of days that differ."</p>
      }
      if phrases.full_drives_sentence(forecast.ordinary_trip) is some(sentence) {
        <p class="reason">{sentence}</p>
      }
      if hours_counted(forecast.plan) is some(counted) { <p class="reason">{counted}</p> }
      if not_enough(forecast) is some(warning) { <p class="reason no-fix">{warning}</p> }
    </div>
    <NightBudget plan={forecast.plan}/>
    <div class="drives" role="status">
      if forecast.drives_short is some(missing) {
        <p class="alert danger">
          "The crew is {words.drives(missing)} short of the {forecast.ordinary_packing.drives.with_commas()} that an ordinary trip needs."
        </p>
      }
    </div>
    if not @offered.is_empty() {
      <div class="row remedies">
        <span class="muted">{lead_in(forecast.offer)}</span>
        for remedy in @offered key remedy {
          <RemedyButton plan={forecast.plan} remedy={remedy} on.revise={on.revise(value)}/>
        }
      </div>
    }
    <ul class="asides">
      if left_over(forecast) is some(warning) {
        <li><Icon name={icons.triangle_alert}/><span>{warning}</span></li>
      }
      <li>
        <Icon name={icons.star}/>
        <span>
          "{big_day_outcome(forecast)} "
          if forecast.plan.big_day_number() is not none {
            <button class="link" on.click={on.show_big_day()}>"See what it does"</button>
          }
        </span>
      </li>
    </ul>
  </section>
}

// On a narrow screen the verdict scrolls away, so this repeats it under the fields.
pub view VerdictBar(forecast: Forecast) {
  <p class="verdict-bar" data-tone={forecast.tone()} aria-hidden="true">{headline(forecast)}</p>
}

fn headline(forecast: Forecast) -> Text {
  match forecast.outlook {
    :keeps_up => "The cards last the whole trip."
    :falls_behind(shortage) =>
      "The cards last, but would run out on day {shortage.day.with_commas()}."
    :drives_fill(night, shortage) =>
      "The drives fill up on night {night}, and the cards would run out on day {shortage.day}."
    :runs_out(shortage) => "The cards run out on day {shortage.day}."
  }
}

fn balance(plan: Plan) -> Text {
  work = footage.seconds_of_work(plan, :ordinary)
  if work == 0 { return "No camera films anything yet." }
  growth = outlook.nightly_growth(plan)
  filmed = words.size(footage.megabytes_in_a_day(plan, :ordinary))
  (day, when) =
    (if plan.stretches.is_empty() { "day" } else { "usual day" }, on_a_usual_night(plan))
  opening = "A {day}'s {filmed} takes {words.duration(work)} to copy and check"
  if growth > 0 {
    rate = if when.is_empty() { " a night" } else { when }
    return "{opening}, so the backlog grows by {words.duration(growth)}{rate}."
  }

  if growth > -60 {
    return "{opening}, which uses all of the generator's time{when}."
  }

  "{opening}, which leaves {words.duration(-growth / 60 * 60)} of generator time spare{when}."
}

fn consequence(forecast: Forecast) -> Text {
  plan = forecast.plan
  match forecast.outlook {
    :keeps_up => {
      worst = outlook.worst_night(forecast.ordinary_trip)
        else return "Every card is ready again by morning."
      day = forecast.ordinary_trip[worst]
      "The largest backlog is {words.duration(day.backlog())}, on night {day.number}."
    }
    :falls_behind(shortage) | :drives_fill(_, shortage) => {
      margin = (shortage.day - plan.days).with_noun("day", "days")
      "{words.camera_names(plan, shortage.cameras)} would be short {margin} after the trip ends{proviso(forecast)}."
    }
    :runs_out(shortage) => {
      missed = words.size(trip.megabytes_missed(forecast.ordinary_trip))
      "{words.camera_names(plan, shortage.cameras)} will be short first, and {missed} goes unfilmed over the trip."
    }
  }
}

// What a day after the trip's end takes for granted.
fn proviso(forecast: Forecast) -> Text {
  plan = forecast.plan
  var conditions = List<Text>()
  if not plan.stretches.is_empty() { conditions.push("usual days and nights followed it") }
  if plan.drives is not none and forecast.outlook is :falls_behind(_) {
    conditions.push("there were drives to go on with")
  }

  if conditions.is_empty() { "" } else { ", if {conditions.join(" and ")}" }
}

fn hours_counted(plan: Plan) -> Text? {
  camp = plan.camp
  if not camp.generator_outlasts_night() { return none }
  (counted, entered) =
    (words.exact_hours(camp.hours_in_camp), words.exact_hours(camp.generator_hours))
  "Only {counted} of the generator's {entered} is counted{on_a_usual_night(plan)}, because that's how long the cards are in camp."
}

fn not_enough(forecast: Forecast) -> Text? {
  match forecast.offer {
    :first_step(_) =>
      "Packing the missing drives isn't enough alone, since the cards would still run out."
    :no_fix => "None of the fixes is enough alone: running the generator for all the hours in camp{on_a_usual_night(forecast.plan)}, writing the copies at once, or packing up to {max_cards} cards a camera."
    :fixes(_) | :nothing => none
  }
}

// What goes before the offer's buttons.
fn lead_in(offer: Offer) -> Str {
  if offer is :first_step(_) { return "To start with:" }
  if offer.remedies().size == 1 { "To fix it:" } else { "Any one of these fixes it:" }
}

fn left_over(forecast: Forecast) -> Text? {
  last = try forecast.ordinary_trip.last()
  if last.backlog() == 0 { return none }
  "The trip ends with {words.cards(last.after.queue.size)} not yet backed up, and {words.duration(last.backlog())} of work to do."
}

fn big_day_outcome(forecast: Forecast) -> Text {
  day = forecast.plan.big_day_number() else return phrases.no_big_day
  shortage = outlook.first_shortage(forecast.big_trip)
  outcome: Text = if shortage is some(it) { "run out on day {it.day}" } else { "still last" }
  "If day {day} is extraordinary, the cards {outcome}{phrases.full_drives_clause(forecast.big_trip)}."
}

// A usual day's work and the usual generator hours that count, as two bars on one scale.
view NightBudget(plan: Plan) {
  live hauls = footage.hauls(plan, :ordinary)
  live work = @hauls.sum(Haul.seconds)
  live generator = plan.camp.night_seconds()
  live scale = max(@work, @generator)

  <dl class="budget">
    <dt>
      "Copying and checking" if not plan.stretches.is_empty() { " for a usual day" }
    </dt>
    <dd class="track" aria-hidden="true">
      for haul in @hauls key haul.camera {
        <span
          class="work camera-{haul.camera}"
          style.width="{percent(haul.seconds(), @scale)}%"
          data-tip="{words.camera_name(plan, haul.camera)}: {words.duration(haul.seconds())}"
        >
          {words.letter(haul.camera)}
        </span>
      }
    </dd>
    <dd class="amount">{words.duration(@work)}</dd>
    <dt>"Generator{on_a_usual_night(plan)}"</dt>
    <dd class="track" aria-hidden="true">
      <span class="power" style.width="{percent(@generator, @scale)}%"></span>
      if @work > @generator {
        <span class="shortfall" style.width="{percent(@work - @generator, @scale)}%"></span>
      }
    </dd>
    <dd class="amount">{words.duration(@generator)}</dd>
  </dl>
}
