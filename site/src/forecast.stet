// The page's answers for a plan: the trips, the verdict and its offers, and the counts to pack.
import ./demand { lasts }
import ./outlook { Outlook }
import ./packing { Packing }
import ./plan { DriveCount, Plan, max_drives }
import ./remedies { Remedy }
import ./trip { Day }

pub data Forecast {
  plan: Plan,
  ordinary_trip: List<Day>,
  big_trip: List<Day>,
  outlook: Outlook,
  // Whether the cards run out, but would last without the stretches.
  blames_stretches: Bool,
  ordinary_packing: Packing,
  big_packing: Packing,
  // How many more drives the ordinary trip needs than the crew has.
  drives_short: Int?,
  offer: Offer,
  // The cards and drives to add, to be ready for an extraordinary day wherever it falls.
  big_day_remedy: Remedy?,
}

// What the verdict offers for the ordinary trip.
pub type Offer =
  // Each of these makes the cards last by itself.
  | fixes(List<Remedy>)
  // The missing drives, with which the cards would still run out.
  | first_step(Remedy)
  // The cards run out with enough drives, and no remedy is enough alone.
  | no_fix
  // Either the cards last and no remedy would help, or more drives are needed than can be entered.
  | nothing

pub fn Offer.remedies(self) -> List<Remedy> {
  match self {
    :fixes(found) => found
    :first_step(drives) => [drives]
    :no_fix | :nothing => []
  }
}

pub fn Forecast.new(plan: Plan) -> Forecast {
  claim never panics
  claim terminates

  claim result.plan == plan and result.outlook.is_right_for(plan)
  claim result.ordinary_trip == trip.run(plan, none)
  claim result.outlook == outlook.of(plan, result.ordinary_trip)
  claim result.blames_stretches
    == (not lasts(plan, none, plan.days) and lasts(Plan { ..plan, stretches: [] }, none, plan.days))
  claim result.big_trip == trip.run(plan, plan.big_day_number())

  // What to pack doesn't depend on the drives that the crew has.
  claim result.ordinary_packing == packing.for_ordinary_trip(plan.without_drive_limit())
  claim result.big_packing == packing.for_any_big_day(plan.without_drive_limit())
  claim result.drives_short == packing.shortfall(result.ordinary_packing.drives, plan.drives)
  claim result.big_day_remedy == remedies.for_any_big_day(plan, result.big_packing)

  // Nothing else gets the footage backed up while there are too few drives, so they come first.
  spec offered = result.offer.remedies()
  spec to_pack = result.ordinary_packing.drives
  claim if result.drives_short is none {
    offered == remedies.for_the_cards(plan)
  } else if to_pack <= max_drives {
    offered is [:pack_more(none, some(drives))] and drives == to_pack
  } else {
    offered.is_empty()
  }

  // What's offered is called a fix just when the cards would last with it.
  claim (result.offer is :fixes(_))
    == (not offered.is_empty() and every remedy in offered { remedy.is_enough(plan, none) })
  claim (result.offer is :no_fix)
    == (not lasts(plan, none, plan.days) and result.drives_short is none and offered.is_empty())

  // One trip has no extraordinary day, and the other has just one, unless no day has filming.
  claim every day in result.ordinary_trip { day.kind is not :big }
  claim every i, day in result.big_trip { (day.kind is :big) == (plan.big_day_number() == i + 1) }

  ordinary_trip = trip.run(plan, none)
  verdict = outlook.of(plan, ordinary_trip)
  unlimited = plan.without_drive_limit()
  ordinary_packing = packing.for_ordinary_trip(unlimited)
  big_packing = packing.for_any_big_day(unlimited)
  drives_short = packing.shortfall(ordinary_packing.drives, plan.drives)
  offer = if drives_short is none {
    offer_for_the_cards(plan, verdict)
  } else {
    offer_of_drives(plan, ordinary_packing.drives)
  }

  Forecast {
    plan,
    blames_stretches: verdict is :runs_out(_)
      and packing.has_enough(Plan { ..plan, stretches: [] }),
    outlook: verdict,
    ordinary_trip,
    big_trip: trip.run(plan, plan.big_day_number()),
    drives_short,
    offer,
    big_day_remedy: remedies.for_any_big_day(plan, big_packing),
    ordinary_packing,
    big_packing,
  }
}

fn offer_for_the_cards(plan: Plan, verdict: Outlook) -> Offer {
  found = remedies.for_the_cards(plan)
  if not found.is_empty() { return :fixes(found) }
  if verdict is :runs_out(_) { :no_fix } else { :nothing }
}

fn offer_of_drives(plan: Plan, needed: Int) -> Offer {
  drives = DriveCount.of(needed) else return :nothing
  remedy = Remedy.pack_more(cards: none, drives: drives)
  if remedy.makes_the_cards_last(plan) { :fixes([remedy]) } else { :first_step(remedy) }
}

// The verdict's color: green, amber or red.
pub type Tone = good | close | bad

pub fn Forecast.tone(self) -> Tone {
  match @outlook {
    :keeps_up if @drives_short is none => :good
    :keeps_up | :falls_behind(_) => :close
    :drives_fill(_, _) | :runs_out(_) => :bad
  }
}
