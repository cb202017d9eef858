// The form's panel for the days that differ.
import icons { Icon }
import ../plan { Days, Hours, Plan, Stretch, free_id, max_stretches }
import ../words
import ./field { Field }
import ./held_entry { held_entry }

pub view Stretches(edit plan: Plan, on.remove: Int) {
  fn add() {
    id = free_id(@plan.stretches.map(stretch => stretch.id))
    @plan.stretches.push(Stretch { id, first: 1, last: 1 })
    Window.focus("stretch-name-{id}")
  }

  <section class="panel stretches" tabindex="-1">
    <header class="row">
      <h2>"Days that differ"</h2>
      <button class="small end" disabled={@plan.stretches.size == max_stretches} on.click={add()}>
        <Icon name={icons.plus}/>"Add a stretch"
      </button>
    </header>
    if @plan.stretches.is_empty() {
      <p class="note">
        "None. A stretch could be a fly camp, a lodge with mains power or a rest day."
      </p>
    }
    for index, stretch in @plan.stretches {
      <StretchFields
        stretch={edit @plan.stretches[index]}
        index={index}
        usual_hours={@plan.camp.generator_hours}
        warnings={stretch_warnings(@plan, stretch)}
        on.remove={on.remove(stretch.id)}
      />
    }
  </section>
}

// What the stretch says that isn't counted.
fn stretch_warnings(plan: Plan, stretch: Stretch) -> List<Text> {
  var found = List<Text>()
  if stretch.own_hours is some(hours) and plan.cuts_short(stretch) {
    (counted, entered) = (words.exact_hours(plan.camp.hours_in_camp), words.exact_hours(hours))
    found.push(
      "Only {counted} of its {entered} is counted on a filming day, because that's how long the cards are in camp."
    )
  }

  if plan.overrules(stretch) {
    found.push("It overlaps a stretch with fewer hours, which win on the nights that they share.")
  }

  if stretch.last > plan.days {
    found.push("Its days after {plan.days} aren't counted, because the trip ends then.")
  }

  found
}

view StretchFields(
  edit stretch: Stretch,
  index: Size,
  usual_hours: Hours,
  warnings: [Text],
  on.remove,
) {
  live owner = "stretch {index + 1}"

  <div class="stretch" role="group" aria-label={@owner}>
    <div class="title">
      <input
        id="stretch-name-{@stretch.id}"
        aria-label="Name of {@owner}"
        placeholder="Stretch {index + 1}"
        maxlength="40"
        value={edit @stretch.name}
      />
      <button class="ghost icon" aria-label="Remove {@owner}" on.click={on.remove()}>
        <Icon name={icons.x}/>
      </button>
    </div>
    <DayFields key={@stretch.id} stretch={edit @stretch} owner={@owner}/>
    <label>
      <input
        type="checkbox"
        role="switch"
        aria-label="No filming, {@owner}"
        checked={edit @stretch.has_no_filming}
      />
      "No filming"
    </label>
    <label>
      <input
        type="checkbox"
        role="switch"
        aria-label="Its own generator hours, {@owner}"
        checked={@stretch.own_hours is not none}
        on.change={@stretch.own_hours = if checked { usual_hours } else { none }}
      />
      "Its own generator hours"
    </label>
    if @stretch.own_hours is some(hours) {
      <div class="fields">
        <Field label="Generator each night" owner={@owner} measure={:hours} value={edit hours}/>
      </div>
    }
    for text in warnings { <p class="alert warning">{text}</p> }
  </div>
}

// A stretch's days as they're typed, when the last may be before the first.
data Span { first: Days, last: Days }

// The entries are held, since 12 begins with a 1 that may be too early. Each key starts again from
// the last day as it was before the edit, so an entry that's refused or put right leaves no trace.
view DayFields(edit stretch: Stretch, owner: Str) {
  live days = Span { first: @stretch.first, last: @stretch.last }
  var typed = @days
  live entry = held_entry(
    @days,
    on.enter: @stretch = Stretch { ..@stretch, first: value.first, last: value.last },
    on.show: @typed = value,
  )
  live is_too_early = @typed.last < @stretch.first

  fn enter_first() {
    @typed.last = max(@typed.first, @entry.before.last)
    @entry.enter(@typed)
  }

  fn enter_last() {
    last = if @is_too_early { max(@stretch.first, @entry.before.last) } else { @typed.last }
    @entry.enter(Span { first: @stretch.first, last })
  }

  <div class="fields" on.keydown.enter={@entry.confirm()}>
    <Field
      label="First day"
      owner={owner}
      measure={:day}
      value={edit @typed.first}
      on.input={enter_first()}
      on.blur={@entry.end_edit()}
    />
    <Field
      label="Last day"
      owner={owner}
      measure={:day}
      stricter_limits="a whole number from {@stretch.first} to 120"
      is_refused={@is_too_early}
      value={edit @typed.last}
      on.input={enter_last()}
      on.blur={@entry.end_edit()}
    />
  </div>
}
