import widgets/toasts
import widgets/tooltips
import ./examples
import ./forecast { Forecast }
import ./plan { Plan }
import ./views/masthead { Masthead }
import ./views/plan_form { PlanForm }
import ./views/verdict { Verdict }
import ./words

data Replacement { before: Plan, after: Plan, message: Text }

var plan = examples.okavango
var replacement: Replacement? = none
live forecast = Forecast(@plan)

// Makes a change that the person didn't type, and offers to undo it.
fn replace_plan(after: Plan, message: Str) {
  if after == @plan { return }
  @replacement = Replacement { before: @plan, after, message }
  @plan = after
}

// The offer goes at the next edit, which Undo would otherwise erase too.
task offer_undo {
  restart on @replacement, @plan

  change = @replacement else return
  if change.after == @plan and await toasts.show_with_button(change.message, "Undo") {
    @plan = change.before
  }

  @replacement = none
}

fn remove_camera(id: Int) {
  index = @plan.cameras.find_where(camera => camera.id == id) else return
  cameras = @plan.cameras.filter(camera => camera.id != id)
  replace_plan(Plan { ..@plan, cameras }, "Removed {words.camera_name(@plan, index)}.")
}

view Page() {
  <Masthead>
    <button class="small" on.click={replace_plan(examples.okavango, "Back to the example.")}>
      "Start over"
    </button>
  </Masthead>
  <main class="workspace">
    <Verdict forecast={@forecast}/>
    <div class="plan">
      <PlanForm plan={edit @plan} on.remove_camera={remove_camera(value)}/>
    </div>
  </main>
  <toasts.ToastList/>
  <tooltips.Tooltips/>
}
