// The trip in detail.
import ../forecast { Forecast }
import ./trip_chart { TripChart }

pub view TripPanel(forecast: Forecast) {
  var day = 1

  <section class="panel">
    <h2>"Across the trip"</h2>
    <TripChart
      plan={forecast.plan}
      days={forecast.ordinary_trip}
      ordinary={forecast.ordinary_trip}
      selected={@day}
      on.select={@day = value}
    />
  </section>
}
