// The fields of the plan. Each is tied to a type that refuses what's out of range.
import browser
import icons { Icon }
import widgets/menus
import ../examples { Preset }
import ../footage
import ../plan {
  Camera, Camp, Days, DriveCount, Hours, Overrun, Plan, Stretch, free_id, max_cameras,
  max_stretches,
}
import ../words
import ./field { Field }
import ./held_entry { held_entry }
import ./parts { CameraTag }
import ./refusal { RefusalNotice }

const cards_for_a_new_camera = 4

pub view PlanForm(edit plan: Plan, on.remove_camera: Int, on.remove_stretch: Int) {
  <section class="panel">
    <header class="row">
      <h2>"The trip"</h2>
      if @plan == examples.okavango {
        <span class="note end">"An example. Put in your own figures."</span>
      }
    </header>
    <div class="fields">
      <Field label="Days on the trip" measure={:days} value={edit @plan.days}/>
      <Field label="Generator each night" measure={:hours} value={edit @plan.camp.generator_hours}/>
      <Field label="In camp each night" measure={:hours} value={edit @plan.camp.hours_in_camp}/>
      <p class="note">"From the cards' return to their going out again."</p>
    </div>
  </section>
  <Stretches plan={edit @plan} on.remove={on.remove_stretch(value)}/>
  <BackupFields camp={edit @plan.camp} drives={edit @plan.drives}/>
  <section class="panel" tabindex="-1">
    <header class="row">
      <h2>"Cameras"</h2>
      <AddCamera plan={edit @plan}/>
    </header>
    for index, camera in @plan.cameras {
      <CameraFields
        camera={edit @plan.cameras[index]}
        index={index}
        camp={@plan.camp}
        can_remove={@plan.cameras.size > 1}
        on.remove={on.remove_camera(camera.id)}
      />
    }
  </section>
  <RefusalNotice/>
}

view Stretches(edit plan: Plan, on.remove: Int) {
  fn add() {
    id = free_id(@plan.stretches.map(stretch => stretch.id))
    @plan.stretches.push(Stretch { id, first: 1, last: 1 })
    Window.focus("stretch-name-{id}")
  }

  <section class="panel stretches" tabindex="-1">
    <header class="row">
      <h2>"Days that differ"</h2>
      <button class="small end" disabled={@plan.stretches.size == max_stretches} on.click={add()}>
        <Icon name={icons.plus}/>"Add a stretch"
      </button>
    </header>
    if @plan.stretches.is_empty() {
      <p class="note">
        "None. A stretch could be a fly camp, a lodge with mains power or a rest day."
      </p>
    }
    for index, stretch in @plan.stretches {
      <StretchFields
        stretch={edit @plan.stretches[index]}
        index={index}
        usual_hours={@plan.camp.generator_hours}
        warnings={stretch_warnings(@plan, stretch)}
        on.remove={on.remove(stretch.id)}
      />
    }
  </section>
}

// What the stretch says that isn't counted.
fn stretch_warnings(plan: Plan, stretch: Stretch) -> List<Text> {
  var found = List<Text>()
  if stretch.own_hours is some(hours) and plan.cuts_short(stretch) {
    (counted, entered) = (words.exact_hours(plan.camp.hours_in_camp), words.exact_hours(hours))
    found.push(
      "Only {counted} of its {entered} is counted on a filming day, because that's how long the cards are in camp."
    )
  }

  if plan.overrules(stretch) {
    found.push("It overlaps a stretch with fewer hours, which win on the nights that they share.")
  }

  if stretch.last > plan.days {
    found.push("Its days after {plan.days} aren't counted, because the trip ends then.")
  }

  found
}

view StretchFields(
  edit stretch: Stretch,
  index: Size,
  usual_hours: Hours,
  warnings: [Text],
  on.remove,
) {
  live owner = "stretch {index + 1}"

  <div class="stretch" role="group" aria-label={@owner}>
    <div class="title">
      <input
        id="stretch-name-{@stretch.id}"
        aria-label="Name of {@owner}"
        placeholder="Stretch {index + 1}"
        maxlength="40"
        value={edit @stretch.name}
      />
      <button class="ghost icon" aria-label="Remove {@owner}" on.click={on.remove()}>
        <Icon name={icons.x}/>
      </button>
    </div>
    <DayFields key={@stretch.id} stretch={edit @stretch} owner={@owner}/>
    <label>
      <input
        type="checkbox"
        role="switch"
        aria-label="No filming, {@owner}"
        checked={edit @stretch.has_no_filming}
      />
      "No filming"
    </label>
    <label>
      <input
        type="checkbox"
        role="switch"
        aria-label="Its own generator hours, {@owner}"
        checked={@stretch.own_hours is not none}
        on.change={@stretch.own_hours = if checked { usual_hours } else { none }}
      />
      "Its own generator hours"
    </label>
    if @stretch.own_hours is some(hours) {
      <div class="fields">
        <Field label="Generator each night" owner={@owner} measure={:hours} value={edit hours}/>
      </div>
    }
    for text in warnings { <p class="alert warning">{text}</p> }
  </div>
}

// A stretch's days as they're typed, when the last may be before the first.
data Span { first: Days, last: Days }

// The entries are held, since 12 begins with a 1 that may be too early. Each key starts again from
// the last day as it was before the edit, so an entry that's refused or put right leaves no trace.
view DayFields(edit stretch: Stretch, owner: Str) {
  live days = Span { first: @stretch.first, last: @stretch.last }
  var typed = @days
  live entry = held_entry(
    @days,
    on.enter: @stretch = Stretch { ..@stretch, first: value.first, last: value.last },
    on.show: @typed = value,
  )
  live is_too_early = @typed.last < @stretch.first

  fn enter_first() {
    @typed.last = max(@typed.first, @entry.before.last)
    @entry.enter(@typed)
  }

  fn enter_last() {
    last = if @is_too_early { max(@stretch.first, @entry.before.last) } else { @typed.last }
    @entry.enter(Span { first: @stretch.first, last })
  }

  <div class="fields" on.keydown.enter={@entry.confirm()}>
    <Field
      label="First day"
      owner={owner}
      measure={:day}
      value={edit @typed.first}
      on.input={enter_first()}
      on.blur={@entry.end_edit()}
    />
    <Field
      label="Last day"
      owner={owner}
      measure={:day}
      stricter_limits="a whole number from {@stretch.first} to 120"
      is_refused={@is_too_early}
      value={edit @typed.last}
      on.input={enter_last()}
      on.blur={@entry.end_edit()}
    />
  </div>
}

view AddCamera(edit plan: Plan) {
  // Another tab can fill the plan while the menu is open.
  live is_full = @plan.cameras.size == max_cameras

  fn add(preset: Preset) {
    id = free_id(@plan.cameras.map(camera => camera.id))
    @plan.cameras.push(preset.camera(id, cards_for_a_new_camera))
    Window.focus("camera-name-{id}")
  }

  <menus.Menu class="small end" disabled={@is_full}>
    view label() { <Icon name={icons.plus}/>"Add a camera" }
    for preset in Preset.all {
      <menus.MenuItem disabled={@is_full} on.click={add(preset)}>{preset.label}</menus.MenuItem>
    }
  </menus.Menu>
}

view CameraFields(edit camera: Camera, index: Size, camp: Camp, can_remove: Bool, on.remove) {
  live owner = "camera {words.letter(index)}"

  <div class="camera" role="group" aria-label={@owner}>
    <div class="title">
      <CameraTag camera={index}/>
      <input
        id="camera-name-{@camera.id}"
        aria-label="Name of {@owner}"
        placeholder="Camera {words.letter(index)}"
        maxlength="40"
        value={edit @camera.name}
      />
      <button
        class="ghost icon"
        aria-label="Remove {@owner}"
        disabled={not can_remove}
        on.click={on.remove()}
      >
        <Icon name={icons.x}/>
      </button>
    </div>
    <div class="fields">
      <Field
        label="Ordinary shooting"
        owner={@owner}
        measure={:minutes}
        value={edit @camera.ordinary_minutes}
      />
      <Field
        label="Ordinary data rate"
        owner={@owner}
        measure={:data_rate}
        value={edit @camera.ordinary_rate}
      />
      <Field
        label="Slow motion"
        owner={@owner}
        measure={:minutes}
        value={edit @camera.slow_minutes}
      />
      <Field
        label="Slow-motion data rate"
        owner={@owner}
        measure={:data_rate}
        value={edit @camera.slow_rate}
      />
    </div>
    <div class="fields three">
      <Field label="Cards you have" owner={@owner} measure={:cards} value={edit @camera.cards}/>
      <Field label="Card size" owner={@owner} measure={:card_size} value={edit @camera.card_size}/>
      <Field
        label="Reader speed"
        owner={@owner}
        measure={:speed}
        value={edit @camera.reader_speed}
      />
    </div>
    <p class="note daily">{daily_summary(@camera, index, camp)}</p>
    if @camera.overrun(camp) is some(overrun) { <p class="alert warning">{warning(overrun)}</p> }
  </div>
}

table warning(overrun: Overrun) -> Str {
  :shooting          => "That's more than 24 hours of shooting a day."
  :shooting_and_camp => "That shooting and the hours in camp come to more than 24 hours a day."
}

fn daily_summary(camera: Camera, index: Size, camp: Camp) -> Text {
  haul = footage.haul(index, camera, footage.ordinary_shooting(camera), camp)
    else return "It films nothing."
  "{words.size(haul.megabytes())} a day on {words.cards(haul.cards())}, backed up in {words.duration(haul.seconds())}."
}

view BackupFields(edit camp: Camp, edit drives: DriveCount?) {
  <section class="panel">
    <h2>"Backing up"</h2>
    <div class="fields">
      <Field label="Drive size" measure={:drive_size} value={edit @camp.drive_size}/>
      <DrivesField drives={edit @drives}/>
    </div>
    <p class="note">
      "Count the drives for all the copies together, or leave it empty if you haven't bought them yet."
    </p>
    <div class="fields">
      <Field label="Copies required" measure={:copies} value={edit @camp.copies}/>
      <Field label="Fill drives to" measure={:percent} value={edit @camp.drive_fill}/>
      <Field label="Drive writing speed" measure={:speed} value={edit @camp.write_speed}/>
      <Field label="Checking speed" measure={:speed} value={edit @camp.check_speed}/>
    </div>
    <label>
      <input type="checkbox" role="switch" checked={edit @camp.copies_at_once}/>
      "Write and check all copies at once"
    </label>
    <p class="note">
      "Cameras are rated in megabits (Mb/s), and readers and drives in megabytes (MB/s), which are eight times as large."
    </p>
  </section>
}

// An optional that's tied to a field is none while its entry is refused, which would lose the
// crew's count. So the entry is held, and the plan goes back to the count that it had instead.
view DrivesField(edit drives: DriveCount?) {
  var typed = @drives
  live entry = held_entry(@drives, on.enter: @drives = value, on.show: @typed = value)

  fn enter(input: browser.Event?) {
    field = input?.target?.as<HTMLInputElement>() else return
    @entry.enter(if field.validity.valid { @typed } else { @entry.before })
  }

  <Field
    label="Drives you have"
    measure={:drives}
    value={edit @typed}
    on.input={enter(browser.event_of(event.handle))}
    on.keydown.enter={@entry.confirm()}
    on.blur={@entry.end_edit()}
  />
}
