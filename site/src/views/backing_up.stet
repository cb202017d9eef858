// The form's panel for the drives and the copies.
import browser
import ../plan { Camp, DriveCount }
import ./field { Field }
import ./held_entry { held_entry }

pub view BackingUp(edit camp: Camp, edit drives: DriveCount?) {
  <section class="panel">
    <h2>"Backing up"</h2>
    <div class="fields">
      <Field label="Drive size" measure={:drive_size} value={edit @camp.drive_size}/>
      <DrivesField drives={edit @drives}/>
    </div>
    <p class="note">
      "Count the drives for all the copies together, or leave it empty if you haven't bought them yet."
    </p>
    <div class="fields">
      <Field label="Copies required" measure={:copies} value={edit @camp.copies}/>
      <Field label="Fill drives to" measure={:percent} value={edit @camp.drive_fill}/>
      <Field label="Drive writing speed" measure={:speed} value={edit @camp.write_speed}/>
      <Field label="Checking speed" measure={:speed} value={edit @camp.check_speed}/>
    </div>
    <label>
      <input type="checkbox" role="switch" checked={edit @camp.copies_at_once}/>
      "Write and check all copies at once"
    </label>
    <p class="note">
      "Cameras are rated in megabits (Mb/s), and readers and drives in megabytes (MB/s), which are eight times as large."
    </p>
  </section>
}

// An optional that's tied to a field is none while its entry is refused, which would lose the
// crew's count. So the entry is held, and the plan goes back to the count that it had instead.
view DrivesField(edit drives: DriveCount?) {
  var typed = @drives
  live entry = held_entry(@drives, on.enter: @drives = value, on.show: @typed = value)

  fn enter(input: browser.Event?) {
    field = input?.target?.as<HTMLInputElement>() else return
    @entry.enter(if field.validity.valid { @typed } else { @entry.before })
  }

  <Field
    label="Drives you have"
    measure={:drives}
    value={edit @typed}
    on.input={enter(browser.event_of(event.handle))}
    on.keydown.enter={@entry.confirm()}
    on.blur={@entry.end_edit()}
  />
}
