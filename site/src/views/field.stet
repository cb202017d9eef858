// A labeled field for a number. It's tied to a type, which refuses what's out of range.
import browser
import ./refusal { Refusal }
import ./undo

// What a field counts, and the limits that it shows while its entry is refused.
pub table Measure | unit: Str   | limits: Str {
  days            | "days"      | "a whole number from 1 to 120"
  day             | ""          | "a whole number from 1 to 120"
  hours           | "hours"     | "from 0 to 24, to a hundredth"
  minutes         | "min a day" | "a whole number from 0 to 1440"
  data_rate       | "Mb/s"      | "a whole number from 1 to 100000"
  cards           | ""          | "a whole number from 0 to 200"
  card_size       | "GB"        | "a whole number from 1 to 16000"
  speed           | "MB/s"      | "a whole number from 1 to 20000"
  copies          | ""          | "1, 2, 3 or 4"
  drive_size      | "TB"        | "from 0.1 to 500, to a hundredth"
  drives          | ""          | "a whole number from 0 to 999, or leave it empty"
  percent         | "%"         | "a whole number from 50 to 100"
}

// `owner` tells a screen reader which camera or stretch the field belongs to. One that refuses more
// than its type does gives `stricter_limits`, and says when its entry `is_refused` by them.
pub view Field(
  label: Str,
  measure: Measure,
  owner: Str = "",
  stricter_limits: Text? = none,
  is_refused: Bool = false,
  ...input,
) {
  live limits: Text = stricter_limits else measure.limits
  live name = if owner.is_empty() { "{label}" } else { "{label}, {owner}" }

  // A reset gives the input the plan's value again, once the browser has cleared it.
  fn leave(blur: browser.Event?) {
    undo.end_entry()
    field = blur?.target?.as<HTMLInputElement>() else return
    if field.validity.valid and not is_refused { return }
    await field.form?.reset()
    await sleep(0ms)

    // A field that goes back to being empty would otherwise stay marked as refused.
    field.set_custom_validity("")
    refusal.report(Refusal { field: @name, limits: @limits, kept: field.value })
  }

  // Outside a form, Stet would add a notice of its own. A shared one would reset the next field
  // too.
  <form on.submit={}>
    <label>
      <span class="name">{label}</span>
      <span class="input">
        <input
          aria-label={@name}
          aria-description={measure.unit}
          inputmode={if measure is :hours | :drive_size { "decimal" } else { "numeric" }}
          aria-invalid={if is_refused { "true" } else { none }}
          autocomplete="off"
          on.input={
            undo.begin_entry()
            refusal.withdraw(@name)
          }
          on.blur={await leave(browser.event_of(event.handle))}
          on.invalid.prevent={}
          ...
        />
        <span class="unit">{measure.unit}</span>
      </span>
      <small class="limits">"Enter {@limits}."</small>
    </label>
  </form>
}
