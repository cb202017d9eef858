// The extraordinary day's controls, and what it would do with the cards that the crew has.
import ../footage
import ../forecast { Forecast }
import ../outlook
import ../phrases
import ../plan { BigDay, Plan }
import ../trip
import ../words
import ./remedy_button { RemedyButton }
import ./undo { Revision }

// `day` is the one that's used, which isn't the chosen one if that has no filming.
pub view BigDayPanel(edit big_day: BigDay, day: Int, forecast: Forecast, on.revise: Revision) {
  live plan = forecast.plan
  live falls_short = trip.megabytes_missed(forecast.big_trip) > 0
    or trip.night_drives_fill(forecast.big_trip) is not none

  <div class="big-day" tabindex="-1">
    <p>
      "The wild dogs hunt at dawn, the lions cross the river at dusk, and nobody stops rolling."
    </p>
    <div class="sliders">
      <Slider
        label="It falls on"
        shown="day {day}"
        max={@plan.days}
        value={@plan.chosen_big_day()}
        on.input={@big_day.day = value}
      />
      <Slider
        label="Ordinary shooting"
        shown="× {@big_day.ordinary_times}"
        max="10"
        value={edit @big_day.ordinary_times}
      />
      <Slider
        label="Slow motion"
        shown="× {@big_day.slow_times}"
        max="10"
        value={edit @big_day.slow_times}
      />
    </div>
    if day != @plan.chosen_big_day() {
      <p class="moved">"Day {@plan.chosen_big_day()} has no filming, so day {day} is used."</p>
    }
    <p class="note minutes">"Ordinary and slow-motion minutes that day: {minutes(@plan)}."</p>
    <h3 class.short={@falls_short}>
      "{headline(forecast)}{phrases.full_drives_clause(forecast.big_trip)}."
    </h3>
    <Effects forecast={forecast} day={day}/>
    if forecast.big_day_remedy is some(remedy) {
      <div class="row">
        <span class="muted">"To be ready for it on any {phrases.filming_day(@plan)}:"</span>
        <RemedyButton plan={@plan} remedy={remedy} on.revise={on.revise(value)}/>
      </div>
    }
  </div>
}

view Slider(label: Str, shown: Str, ...input) {
  <label>
    <span>"{label} " <b>{shown}</b></span>
    <input type="range" min="1" aria-label="Extraordinary day: {label}" aria-valuetext={shown} .../>
  </label>
}

fn minutes(plan: Plan) -> Text {
  var parts = List<Text>()
  for index, camera in plan.cameras {
    shooting = footage.big_shooting(camera, plan.big_day)
    parts.push("{words.camera_name(plan, index)} {shooting.ordinary} + {shooting.slow}")
  }

  parts.join(", ")
}

fn headline(forecast: Forecast) -> Text {
  shortage = outlook.first_shortage(forecast.big_trip) else return "The cards still last the trip"
  names = words.camera_names(forecast.plan, shortage.cameras)
  opening = "The cards for {names} run out on day {shortage.day}"
  usual = outlook.first_shortage(forecast.ordinary_trip) else return opening
  if usual.day == shortage.day { return "{opening}, no sooner than without it" }
  "{opening}, {(usual.day - shortage.day).with_noun("day", "days")} sooner"
}

view Effects(forecast: Forecast, day: Int) {
  live plan = forecast.plan

  <dl class="effects">
    <Effect
      label="Footage that day"
      big={words.size(footage.megabytes_in_a_day(@plan, :big))}
      usual={words.size(footage.megabytes_in_a_day(@plan, :ordinary))}
    />
    <Effect
      label="To copy and check it"
      big={words.duration(footage.seconds_of_work(@plan, :big))}
      usual={words.duration(footage.seconds_of_work(@plan, :ordinary))}
    />
    <Effect
      label="Backlog cleared"
      big={recovery(day, forecast.big_trip)}
      usual={recovery(day, forecast.ordinary_trip)}
    />
    <Effect
      label="Missed over the trip"
      big={words.size(trip.megabytes_missed(forecast.big_trip))}
      usual={words.size(trip.megabytes_missed(forecast.ordinary_trip))}
    />
  </dl>
}

view Effect(label: Str, big: Str, usual: Str) {
  <div>
    <dt>{label}</dt>
    <dd class="with">{big}</dd>
    <dd class="note">"Without it: {usual}"</dd>
  </div>
}

fn recovery(big_day: Int, days: [trip.Day]) -> Text {
  night = trip.first_clear_night(days, big_day) else return "Not on this trip"
  if night == big_day { "That night" } else { "Night {night}" }
}
