import widgets/tooltips
import ./examples
import ./forecast { Forecast }
import ./views/masthead { Masthead }
import ./views/verdict { Verdict }

var plan = examples.okavango
live forecast = Forecast(@plan)

view Page() {
  <Masthead></Masthead>
  <main class="workspace">
    <Verdict forecast={@forecast}/>
  </main>
  <tooltips.Tooltips/>
}
