// Ways to make the cards last, which the page offers when they won't.
import ./outlook
import ./footage
import ./packing
import ./plan { CardCount, Hours, Hundredths, Plan, seconds_in }
import ./trip

pub type Remedy = run_longer(Hours) | copy_at_once | pack_more(List<CardCount>)

pub fn Remedy.applied_to(self, take plan: Plan) -> Plan {
  // No remedy saves time by making fewer copies.
  claim result.camp.copies == (old plan).camp.copies

  match self {
    :run_longer(hours) => plan.camp.generator_hours = hours
    :copy_at_once => plan.camp.copies_at_once = true
    :pack_more(counts) => for camera, count in counts { plan.cameras[camera].cards = count }
  }

  plan
}

// Each remedy is enough by itself, since it's only offered once the trip has been played with it.
pub fn for_plan(plan: Plan) -> List<Remedy> {
  var ideas = List<Remedy>()
  if outlook.nightly_growth(plan) > 0 {
    if hours_to_keep_up(plan) is some(hours) { ideas.push(:run_longer(hours)) }
    if outlook.nightly_growth(Remedy.copy_at_once.applied_to(plan)) <= 0 {
      ideas.push(:copy_at_once)
    }
  }

  if topped_up(plan, packing.cards_needed(plan, none)) is some(more) { ideas.push(more) }
  ideas.filter(idea => outlook.first_shortage(trip.run(idea.applied_to(copy plan), none)) is none)
}

// Rounds up to a quarter of an hour. Returns none if a whole day and night wouldn't do.
fn hours_to_keep_up(plan: Plan) -> Hours? {
  claim if result is some(hours) {
    seconds_in(hours) >= footage.seconds_of_work(plan, :ordinary)
  }

  quarters = footage.seconds_of_work(plan, :ordinary).ceil_div(900)
  Hours.of(Hundredths.units(quarters * 25))
}

// Gives each camera the cards that it needs, and takes none away. Returns none if the crew has them
// already, or if they're more than a plan can hold.
pub fn topped_up(plan: Plan, needed: [Int]) -> Remedy? {
  var counts = List<CardCount>()
  for index, camera in plan.cameras {
    counts.push(try CardCount.of(max(camera.cards, needed[index])))
  }

  if counts == plan.cameras.map(camera => camera.cards) { none } else { :pack_more(counts) }
}
