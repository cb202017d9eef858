// Everything that the page works out from a plan.
import ./demand { lasts }
import ./outlook { Outlook }
import ./packing { Packing }
import ./plan { Plan }
import ./remedies { Remedy }
import ./trip { Day }

pub data Forecast {
  plan: Plan,
  ordinary_trip: List<Day>,
  big_trip: List<Day>,
  outlook: Outlook,
  // Whether the cards run out, but would last without the stretches.
  blames_stretches: Bool,
  ordinary_packing: Packing,
  big_packing: Packing,
  // How many more drives the ordinary trip needs than the crew has.
  drives_short: Int?,
  // The cards and drives to add, to be ready for an extraordinary day wherever it falls.
  big_day_remedy: Remedy?,
}

pub fn Forecast.new(plan: Plan) -> Forecast {
  claim never panics
  claim terminates

  claim result.plan == plan and result.outlook.is_right_for(plan)
  claim result.ordinary_trip == trip.run(plan, none)
  claim result.outlook == outlook.of(plan, result.ordinary_trip)
  claim result.blames_stretches
    == (not lasts(plan, none, plan.days) and lasts(Plan { ..plan, stretches: [] }, none, plan.days))
  claim result.big_trip == trip.run(plan, plan.big_day_number())

  // What to pack doesn't depend on the drives that the crew has.
  claim result.ordinary_packing == packing.for_ordinary_trip(plan.without_drive_limit())
  claim result.big_packing == packing.for_any_big_day(plan.without_drive_limit())
  claim result.drives_short == packing.shortfall(result.ordinary_packing.drives, plan.drives)
  claim result.big_day_remedy == remedies.for_any_big_day(plan, result.big_packing)

  // One trip has no extraordinary day, and the other has just one, unless no day has filming.
  claim every day in result.ordinary_trip { day.kind is not :big }
  claim every i, day in result.big_trip { (day.kind is :big) == (plan.big_day_number() == i + 1) }

  ordinary_trip = trip.run(plan, none)
  verdict = outlook.of(plan, ordinary_trip)
  unlimited = plan.without_drive_limit()
  ordinary_packing = packing.for_ordinary_trip(unlimited)
  big_packing = packing.for_any_big_day(unlimited)
  Forecast {
    plan,
    blames_stretches: verdict is :runs_out(_)
      and packing.has_enough(Plan { ..plan, stretches: [] }),
    outlook: verdict,
    ordinary_trip,
    big_trip: trip.run(plan, plan.big_day_number()),
    drives_short: packing.shortfall(ordinary_packing.drives, plan.drives),
    big_day_remedy: remedies.for_any_big_day(plan, big_packing),
    ordinary_packing,
    big_packing,
  }
}

// The verdict's color: green, amber or red.
pub type Tone = good | close | bad

pub fn Forecast.tone(self) -> Tone {
  match @outlook {
    :keeps_up if @drives_short is none => :good
    :keeps_up | :falls_behind(_) => :close
    :drives_fill(_, _) | :runs_out(_) => :bad
  }
}
