// The plan, and all that follows from it.
import storage
import ../forecast { Forecast }
import ../plan { Plan }
import ../words
import ./assumptions { Assumptions }
import ./packing_list { PackingList }
import ./plan_form { PlanForm }
import ./trip_panel { Scenario, TripPanel }
import ./undo { Revision }
import ./verdict { Verdict, VerdictBar }

pub view Workspace(edit plan: Plan, on.revise: Revision) {
  live scenario = storage.slot("scenario", Scenario.ordinary, area: :session)
  live forecast = Forecast(@plan)

  fn remove_camera(id: Int) {
    index = @plan.cameras.find_where(camera => camera.id == id) else return
    on.revise(Revision {
      plan: Plan { ..@plan, cameras: @plan.cameras.filter(camera => camera.id != id) },
      message: "Removed {words.camera_name(@plan, index)}.",
    })
  }

  fn remove_stretch(id: Int) {
    index = @plan.stretches.find_where(stretch => stretch.id == id) else return
    on.revise(Revision {
      plan: Plan { ..@plan, stretches: @plan.stretches.filter(stretch => stretch.id != id) },
      message: "Removed {words.stretch_name(@plan, index)}.",
    })
  }

  fn show_big_day() {
    @scenario.set(:with_big_day)
    Window.scroll_to("trip")
  }

  <main class="workspace">
    <Verdict forecast={@forecast} on.revise={on.revise(value)} on.show_big_day={show_big_day()}/>
    <div class="plan">
      <PlanForm
        plan={edit @plan}
        on.remove_camera={remove_camera(value)}
        on.remove_stretch={remove_stretch(value)}
      />
      <VerdictBar forecast={@forecast}/>
    </div>
    <div class="results">
      <PackingList forecast={@forecast}/>
      <TripPanel
        scenario={@scenario.value}
        on.choose={@scenario.set(value)}
        big_day={edit @plan.big_day}
        forecast={@forecast}
        on.revise={on.revise(value)}
      />
      <Assumptions/>
    </div>
  </main>
}
