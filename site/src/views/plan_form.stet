// The form for the plan, a panel at a time.
import ../examples
import ../plan { Plan }
import ./backing_up { BackingUp }
import ./cameras { Cameras }
import ./field { Field }
import ./refusal { RefusalNotice }
import ./stretches { Stretches }

pub view PlanForm(edit plan: Plan, on.remove_camera: Int, on.remove_stretch: Int) {
  <section class="panel">
    <header class="row">
      <h2>"The trip"</h2>
      if @plan == examples.okavango {
        <span class="note end">"An example. Put in your own figures."</span>
      }
    </header>
    <div class="fields">
      <Field label="Days on the trip" measure={:days} value={edit @plan.days}/>
      <Field label="Generator each night" measure={:hours} value={edit @plan.camp.generator_hours}/>
      <Field label="In camp each night" measure={:hours} value={edit @plan.camp.hours_in_camp}/>
      <p class="note">"From the cards' return to their going out again."</p>
    </div>
  </section>
  <Stretches plan={edit @plan} on.remove={on.remove_stretch(value)}/>
  <BackingUp camp={edit @plan.camp} drives={edit @plan.drives}/>
  <Cameras plan={edit @plan} on.remove={on.remove_camera(value)}/>
  <RefusalNotice/>
}
