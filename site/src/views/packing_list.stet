// What to pack, for an ordinary trip and for one with an extraordinary day.
import fields
import icons { Icon }
import extra/data_table
import ../forecast { Forecast }
import ../packing { Packing }
import ../phrases
import ../words
import ./parts { CameraTag }

// The drives' line has no camera, and the plan may not say how many of them the crew has.
data Line { item: Text, detail: Text, camera: Size?, have: Size?, ordinary: Int, big: Int }
Line is fields.Fields

pub view PackingList(forecast: Forecast) {
  live columns = [
    data_table.column("item", "Item", sortable: false, cell_class: "wrap"),
    data_table.column("have", "You have", sortable: false),
    data_table.column("ordinary", "Ordinary trip", sortable: false),
    data_table.column("big", "Trip with an extraordinary day", sortable: false),
  ]
  live table = data_table.table(lines(forecast), line => "{line.camera else -1}", @columns)
  live any_day = phrases.filming_day(forecast.plan)

  <section class="panel packing">
    <h2>"What to pack"</h2>
    <dl class="totals">
      <Total label="For an ordinary trip" packing={forecast.ordinary_packing}/>
      <Total label="With an extraordinary day, on any {@any_day}" packing={forecast.big_packing}/>
    </dl>
    <data_table.Table table={@table} label="Packing list">
      view cell(line, field) {
        match field {
          "item" => <Item line={line}/>
          "ordinary" => <Count needed={line.ordinary} have={line.have}/>
          "big" => <Count needed={line.big} have={line.have}/>
          else => if line.have is some(have) { "{have}" } else { "–" }
        }
      }
    </data_table.Table>
    <p class="note">
      "These are the fewest that will do. Add spares for cards and drives that fail."
      if packing.shortfall(forecast.big_packing.drives, forecast.plan.drives) is not none {
        " The counts of cards assume that you take enough drives."
      }
    </p>
  </section>
}

fn lines(forecast: Forecast) -> List<Line> {
  (plan, ordinary, big) = (forecast.plan, forecast.ordinary_packing, forecast.big_packing)
  var found = List<Line>()
  for index, camera in plan.cameras {
    found.push(Line {
      item: words.camera_name(plan, index),
      detail: "{camera.card_size.with_commas()} GB cards",
      camera: index,
      have: camera.cards,
      ordinary: ordinary.cards[index],
      big: big.cards[index],
    })
  }

  sets = plan.camp.copies.with_noun("set", "sets")
  found.push(Line {
    item: "Drives",
    detail: "{words.hundredths(plan.camp.drive_size.units)} TB each, in {sets}",
    camera: none,
    have: plan.drives,
    ordinary: ordinary.drives,
    big: big.drives,
  })

  found
}

view Total(label: Str, packing: Packing) {
  <div>
    <dt>{label}</dt>
    <dd class="count">"{words.cards(packing.cards.sum())}, {words.drives(packing.drives)}"</dd>
    <dd class="note">"{words.size(packing.megabytes)} of footage"</dd>
  </div>
}

view Item(line: Line) {
  <span class="item">
    if line.camera is some(camera) {
      <CameraTag camera={camera}/>
    } else {
      <Icon name={icons.hard_drive}/>
    }
    <span><b>{line.item}</b> " " <span class="muted">{line.detail}</span></span>
  </span>
}

view Count(needed: Int, have: Size?) {
  <span class="needed">
    if packing.shortfall(needed, have) is some(missing) {
      <span class="badge danger">"{missing.with_commas()} short"</span> " "
    }
    <b>{needed.with_commas()}</b>
  </span>
}
