// The trip in detail, with or without its extraordinary day.
import json { Json }
import widgets/tabs
import ../forecast { Forecast }
import ../phrases
import ../plan { BigDay }
import ../replay { filming_step }
import ./big_day { BigDayPanel }
import ./follow { Follow, Place }
import ./ledger { Ledger }
import ./trip_chart { TripChart }
import ./undo { Revision }

pub table Scenario | label: Str {
  ordinary         | "Ordinary trip"
  with_big_day     | "With an extraordinary day"
}

pub Scenario is Json

pub view TripPanel(
  scenario: Scenario,
  on.choose: Scenario,
  edit big_day: BigDay,
  forecast: Forecast,
  on.revise: Revision,
) {
  var place = Place {}
  live days = if scenario is :ordinary { forecast.ordinary_trip } else { forecast.big_trip }

  <section class="panel" id="trip">
    <header class="row">
      <h2>"Across the trip"</h2>
      <tabs.Tabs
        id="scenario"
        class="end"
        aria-label="Which trip"
        items={Scenario.all}
        selected={scenario}
        on.select={on.choose(value)}
      >
        view label(tab) { {tab.label} }
      </tabs.Tabs>
    </header>
    <tabs.Panel id="scenario" class="stack">
      if scenario is :with_big_day {
        if forecast.plan.big_day_number() is some(day) {
          <BigDayPanel
            big_day={edit @big_day}
            day={day}
            forecast={forecast}
            on.revise={on.revise(value)}
          />
        } else {
          <p class="alert">{phrases.no_big_day}</p>
        }
      }
      <TripChart
        plan={forecast.plan}
        days={@days}
        ordinary={forecast.ordinary_trip}
        selected={@place.within(@days).day}
        on.select={@place = Place { day: value, step: filming_step }}
      />
      <Follow plan={forecast.plan} days={@days} place={edit @place}/>
      <Ledger plan={forecast.plan} days={@days}/>
    </tabs.Panel>
  </section>
}
