// Steps or plays through the trip, scene by scene.
import icons { Icon }
import ../captions
import ../kit { Pass }
import ../phrases
import ../plan { Camp, Plan }
import ../replay { Scene }
import ../trip { Day }
import ../words
import ./board { Board, CardList }
import ./parts { percent }

const scene_time = 900ms

// A day, counted from 1, and a scene of it, counted from 0.
pub data Place { day: Int = 1, step: Size = 0 }

// An edit to the plan can take away the day or the scene that was showing.
pub fn Place.within(self, days: [Day]) -> Place {
  day = min(@day, days.size)
  Place { day, step: min(@step, replay.scene_count(days[day - 1]) - 1) }
}

fn Place.next(self, days: [Day]) -> Place? {
  if @step + 1 < replay.scene_count(days[@day - 1]) { return Place { day: @day, step: @step + 1 } }
  if @day < days.size { Place { day: @day + 1 } } else { none }
}

fn Place.previous(self, days: [Day]) -> Place? {
  if @step > 0 { return Place { day: @day, step: @step - 1 } }
  if @day == 1 { return none }
  Place { day: @day - 1, step: replay.scene_count(days[@day - 2]) - 1 }
}

pub view Follow(plan: Plan, days: List<Day>, edit place: Place) {
  var is_playing = false
  live here = @place.within(days)
  live day = days[@here.day - 1]
  live scene = replay.scene_at(@day, @here.step)
  live cards = replay.cards_in(@day, @scene)

  task play {
    run while @is_playing

    loop {
      await sleep(scene_time)
      @place = @here.next(days) else break
    }

    @is_playing = false
  }

  fn go_to(wanted: Place?) {
    @is_playing = false
    @place = wanted else return
  }

  fn toggle_play() {
    if @here.next(days) is none and not @is_playing { @place = Place {} }
    @is_playing = not @is_playing
  }

  <div class="follow">
    <h3>"Follow the cards"</h3>
    <div class="row">
      <button class="primary play" on.click={toggle_play()}>
        if @is_playing {
          <Icon name={icons.pause}/>"Pause"
        } else {
          <Icon name={icons.play}/>"Play"
        }
      </button>
      <button
        class="icon"
        aria-label="Step back"
        disabled={@here.previous(days) is none}
        on.click={go_to(@here.previous(days))}
      >
        <Icon name={icons.chevron_left}/>
      </button>
      <button
        class="icon"
        aria-label="Step forward"
        disabled={@here.next(days) is none}
        on.click={go_to(@here.next(days))}
      >
        <Icon name={icons.chevron_right}/>
      </button>
      <label class="day">
        <b>"Day {@here.day}"</b>
        <input
          type="range"
          aria-label="Day to follow"
          min="1"
          max={days.size}
          value={@here.day}
          on.input={go_to(Place { day: value, step: replay.filming_step })}
        />
      </label>
    </div>
    if not plan.stretches.is_empty() { <p class="today">{today(plan, @day.number)}</p> }
    <p class="caption" aria-live={if @is_playing { "off" } else { "polite" }}>
      {captions.caption(plan, @day, @scene)}
    </p>
    <Board plan={plan} cards={@cards}/>
    <NightStrip
      day={@day}
      camp={plan.camp_on(@day.number)}
      scene={@scene}
      on.pick={go_to(Place { day: @here.day, step: replay.step_of_pass(value) })}
    />
    <CardList cards={@cards}/>
  </div>
}

fn today(plan: Plan, day: Int) -> Text {
  names = words.stretch_names(plan, day)
  if names.is_empty() {
    "A usual day and night."
  } else {
    "{names}: {phrases.difference(plan, day)}."
  }
}

// The night's working time from left to right, with a block for each copy and each check.
view NightStrip(day: Day, camp: Camp, scene: Scene, on.pick: Size) {
  live night = camp.night_seconds()
  live ending = if camp.generator_outlasts_night() { "Cards go out" } else { "Off" }

  <div class="night">
    <p class="note ends">
      if camp.generator_hours == 0 {
        <span>"No generator tonight"</span>
      } else {
        <span>"Generator on"</span>
        if scene is :pass(index) { <b>{describe(day.passes[index])}</b> }
        <span>"{@ending} after {words.duration(@night)}"</span>
      }
    </p>
    <div class="strip">
      for index, pass in day.passes key index {
        <button
          class="plain camera-{pass.during.id.camera}"
          tabindex="-1"
          data-state={pass.during.state}
          aria-label="{pass.during.state.label} {words.card_label(pass.during.id)}"
          aria-pressed={scene == :pass(index)}
          data-tip={describe(pass)}
          style.left="{percent(pass.start, @night)}%"
          style.width="{percent(pass.seconds, @night)}%"
          on.click={on.pick(index)}
        >
          <span>{words.card_label(pass.during.id)}</span>
        </button>
      }
    </div>
    <p class="note">"Solid blocks are copies, and pale ones are checks."</p>
  </div>
}

fn describe(pass: Pass) -> Text {
  "{pass.during.state.label} {words.card_label(pass.during.id)}, {words.duration(pass.seconds)}"
}
