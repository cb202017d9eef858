// The chart's figures as a table, which also serves people who can't see the chart.
import fields
import extra/data_table
import ../phrases
import ../plan { Plan }
import ../trip { Day }
import ../words

// Sizes are in megabytes and times in seconds, so that the columns sort by them.
data Entry {
  day: Int,
  is_big: Bool,
  stretches: Text,
  difference: Text,
  ready: Int,
  filmed: Int,
  missed: Int,
  worked: Int,
  held: Int,
  backlog: Int,
}

Entry is fields.Fields

fn entry(plan: Plan, day: Day) -> Entry {
  Entry {
    day: day.number,
    is_big: day.kind is :big,
    stretches: words.stretch_names(plan, day.number),
    difference: phrases.difference(plan, day.number),
    ready: day.morning.ready.size,
    filmed: day.megabytes_filmed(),
    missed: day.megabytes_missed(),
    worked: day.seconds_worked(),
    held: day.after.queue.size,
    backlog: day.backlog(),
  }
}

pub view Ledger(plan: Plan, days: [Day]) {
  live columns = [
    data_table.column("day", "Day"),
    data_table.column("ready", "Ready at dawn"),
    data_table.column("filmed", "Filmed"),
    data_table.column("missed", "Missed"),
    data_table.column("worked", "Work done"),
    data_table.column("held", "Held overnight"),
    data_table.column("backlog", "Backlog"),
  ]
  live table = data_table.table(days.map(day => entry(plan, day)), row => "{row.day}", @columns)

  <details class="ledger">
    <summary>"Day by day, in figures"</summary>
    <data_table.Table table={@table} label="Day by day" class="pin-first" cards={false}>
      view cell(row, field) {
        match field {
          "day" => {
            if row.is_big { "★ {row.day}" } else { "{row.day}" }
            if not row.stretches.is_empty() {
              " "
              <small class="differs">
                <b>{row.stretches}</b> " " <span>{row.difference}</span>
              </small>
            }
          }
          "filmed" => "{words.size(row.filmed)}"
          "missed" => if row.missed == 0 {
            "–"
          } else {
            <b class="danger">{words.size(row.missed)}</b>
          }
          "worked" => "{words.duration(row.worked)}"
          "backlog" => "{words.duration(row.backlog)}"
          else => "{@table.cell_text(row, field)}"
        }
      }
    </data_table.Table>
    <data_table.Footer table={@table} label="Pages of days"/>
  </details>
}
