// Everything that the page works out from a plan.
import ./outlook { Outlook }
import ./packing { Packing }
import ./plan { Plan }
import ./trip { Day }

pub data Forecast {
  plan: Plan,
  ordinary_trip: List<Day>,
  big_trip: List<Day>,
  outlook: Outlook,
  ordinary_packing: Packing,
  big_packing: Packing,
}

pub fn Forecast.new(plan: Plan) -> Forecast {
  ordinary_trip = trip.run(plan, none)
  Forecast {
    plan,
    outlook: outlook.of(plan, ordinary_trip),
    ordinary_trip,
    big_trip: trip.run(plan, plan.big_day_number()),
    ordinary_packing: packing.for_ordinary_trip(plan),
    big_packing: packing.for_any_big_day(plan),
  }
}
