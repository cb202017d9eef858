// The form's panel for the cameras.
import icons { Icon }
import widgets/menus
import ../examples { Preset }
import ../footage
import ../plan { Camera, Camp, Overrun, Plan, free_id, max_cameras }
import ../words
import ./field { Field }
import ./parts { CameraTag }

const cards_for_a_new_camera = 4

pub view Cameras(edit plan: Plan, on.remove: Int) {
  <section class="panel" tabindex="-1">
    <header class="row">
      <h2>"Cameras"</h2>
      <AddCamera plan={edit @plan}/>
    </header>
    for index, camera in @plan.cameras {
      <CameraFields
        camera={edit @plan.cameras[index]}
        index={index}
        camp={@plan.camp}
        can_remove={@plan.cameras.size > 1}
        on.remove={on.remove(camera.id)}
      />
    }
  </section>
}

view AddCamera(edit plan: Plan) {
  // Another tab can fill the plan while the menu is open.
  live is_full = @plan.cameras.size == max_cameras

  fn add(preset: Preset) {
    id = free_id(@plan.cameras.map(camera => camera.id))
    @plan.cameras.push(preset.camera(id, cards_for_a_new_camera))
    Window.focus("camera-name-{id}")
  }

  <menus.Menu class="small end" disabled={@is_full}>
    view label() { <Icon name={icons.plus}/>"Add a camera" }
    for preset in Preset.all {
      <menus.MenuItem disabled={@is_full} on.click={add(preset)}>{preset.label}</menus.MenuItem>
    }
  </menus.Menu>
}

view CameraFields(edit camera: Camera, index: Size, camp: Camp, can_remove: Bool, on.remove) {
  live owner = "camera {words.letter(index)}"

  <div class="camera" role="group" aria-label={@owner}>
    <div class="title">
      <CameraTag camera={index}/>
      <input
        id="camera-name-{@camera.id}"
        aria-label="Name of {@owner}"
        placeholder="Camera {words.letter(index)}"
        maxlength="40"
        value={edit @camera.name}
      />
      <button
        class="ghost icon"
        aria-label="Remove {@owner}"
        disabled={not can_remove}
        on.click={on.remove()}
      >
        <Icon name={icons.x}/>
      </button>
    </div>
    <div class="fields">
      <Field
        label="Ordinary shooting"
        owner={@owner}
        measure={:minutes}
        value={edit @camera.ordinary_minutes}
      />
      <Field
        label="Ordinary data rate"
        owner={@owner}
        measure={:data_rate}
        value={edit @camera.ordinary_rate}
      />
      <Field
        label="Slow motion"
        owner={@owner}
        measure={:minutes}
        value={edit @camera.slow_minutes}
      />
      <Field
        label="Slow-motion data rate"
        owner={@owner}
        measure={:data_rate}
        value={edit @camera.slow_rate}
      />
    </div>
    <div class="fields three">
      <Field label="Cards you have" owner={@owner} measure={:cards} value={edit @camera.cards}/>
      <Field label="Card size" owner={@owner} measure={:card_size} value={edit @camera.card_size}/>
      <Field
        label="Reader speed"
        owner={@owner}
        measure={:speed}
        value={edit @camera.reader_speed}
      />
    </div>
    <p class="note daily">{daily_summary(@camera, index, camp)}</p>
    if @camera.overrun(camp) is some(overrun) { <p class="alert warning">{warning(overrun)}</p> }
  </div>
}

table warning(overrun: Overrun) -> Str {
  :shooting          => "That's more than 24 hours of shooting a day."
  :shooting_and_camp => "That shooting and the hours in camp come to more than 24 hours a day."
}

fn daily_summary(camera: Camera, index: Size, camp: Camp) -> Text {
  haul = footage.haul(index, camera, footage.ordinary_shooting(camera), camp)
    else return "It films nothing."
  "{words.size(haul.megabytes())} a day on {words.cards(haul.cards())}, backed up in {words.duration(haul.seconds())}."
}
