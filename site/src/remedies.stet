// Ways to make the cards and drives last, which the page offers when they won't.
import ./demand { lasts }
import ./outlook
import ./footage
import ./packing { Packing }
import ./plan {
  Camp, CardCount, DriveCount, Hours, Hundredths, Plan, has_same_usual_day, is_same_shoot,
  max_cards, max_drives, seconds_in,
}
import ./trip

part proofs/remedies

pub type Remedy =
  | run_longer(Hours)
  | copy_at_once
  // The counts are all that the crew would then have, or none for what stays as it is.
  | pack_more(cards: List<CardCount>?, drives: DriveCount?)

pub fn Remedy.applied_to(self, take plan: Plan) -> Plan {
  // No remedy saves time by making fewer copies.
  claim result.camp.copies == (old plan).camp.copies

  // Nor does any keep the crew in camp for longer.
  claim result.camp.hours_in_camp == (old plan).camp.hours_in_camp

  // Nor does any change a stretch.
  claim result.stretches == (old plan).stretches

  // Each makes the change that it names, and no other.
  claim match self {
    :run_longer(hours) => result
      == Plan { ..old plan, camp: Camp { ..(old plan).camp, generator_hours: hours } }
    :copy_at_once => result
      == Plan { ..old plan, camp: Camp { ..(old plan).camp, copies_at_once: true } }
    :pack_more(cards, drives) => is_packed_with(old plan, cards, drives, result)
  }

  match self {
    :run_longer(hours) => plan.camp.generator_hours = hours
    :copy_at_once => plan.camp.copies_at_once = true
    :pack_more(cards, drives) => {
      if drives is some(count) { plan.drives = count }
      if cards is some(counts) {
        for camera, count in counts { plan.cameras[camera].cards = count }
      }
    }
  }

  plan
}

// Whether `packed` is the plan with these counts, and no other change.
spec fn is_packed_with(
  plan: Plan,
  cards: List<CardCount>?,
  drives: DriveCount?,
  packed: Plan,
) -> Bool {
  with_drives = if drives is none { plan } else { Plan { ..plan, drives } }
  counts = cards else return packed == with_drives
  is_same_shoot(with_drives, packed)
    and packed.days == plan.days
    and packed.drives == with_drives.drives
    and every camera, count in counts {
      camera < packed.cameras.size and packed.cameras[camera].cards == count
    }
}

// It counts the cards, which is quick enough to ask of every quarter-hour in a search.
pub fn Remedy.makes_the_cards_last(self, plan: Plan) -> Bool {
  claim result == @is_enough(plan, none)

  packing.has_enough(@applied_to(copy plan))
}

// What the verdict offers a crew that has enough drives. Each remedy is enough by itself.
pub fn for_the_cards(plan: Plan) -> List<Remedy> {
  claim never panics
  claim terminates
  claim every remedy in result {
    remedy.is_enough(plan, none)
      and remedy is :run_longer(_) | :copy_at_once | :pack_more(some(_), none)
  }

  // The generator is no use while the cards are out filming.
  claim every remedy in result {
    if remedy is :run_longer(hours) { hours <= plan.camp.hours_in_camp }
  }

  claim every remedy in result {
    if remedy is :run_longer(hours) { is_first_to_last(plan, hours) }
  }

  // With no stretches, there's never a reason to go past the hours that keep up.
  claim every remedy in result {
    if plan.stretches.is_empty() and remedy is :run_longer(hours) {
      hours == hours_to_keep_up(plan)
    }
  }

  // A crew whose cards run out is offered each kind of change that could make them last.
  spec runs_out = not lasts(plan, none, plan.days)
  spec at_once = Plan { ..plan, camp: Camp { ..plan.camp, copies_at_once: true } }
  claim if runs_out and lasts(at_once, none, plan.days) { result.has(:copy_at_once) }
  claim every hours: Hours {
    if runs_out and lasts(with_hours(plan, hours), none, plan.days) {
      any remedy in result { remedy is :run_longer(_) }
    }
  }

  claim every packed: Plan {
    if runs_out and is_same_shoot(plan, packed) and lasts(packed, none, plan.days) {
      any remedy in result { remedy is :pack_more(some(_), none) }
    }
  }

  // If they last already, just getting through the trip would fix nothing.
  claim every remedy in result {
    runs_out or (outlook.nightly_growth(plan) > 0 and remedy.keeps_up(plan))
  }

  does_last = packing.has_enough(plan)
  if does_last and outlook.nightly_growth(plan) <= 0 { return [] }

  var found = List<Remedy>()
  if hours_to_last(plan) is some(hours) and works_when_played(:run_longer(hours), plan, does_last) {
    found.push(:run_longer(hours))
  }

  if works_when_played(:copy_at_once, plan, does_last) { found.push(:copy_at_once) }
  needed = packing.cards_needed(plan, none)
  if topped_up(plan, needed) is some(cards) {
    more = Remedy.pack_more(cards: cards, drives: none)
    if works_when_played(more, plan, does_last) { found.push(more) }
  }

  prove every packed: Plan {
    if is_same_shoot(plan, packed) {
      lasts(packed, none, plan.days)
        == every index, camera in packed.cameras { camera.cards >= needed[index] }
    }
  } by {
    if is_same_shoot(plan, packed) { demand.lasts_with(plan, packed, none) }
  }

  found
}

// The last check before a remedy is offered. Remedies are found by counting, so this plays the trip
// out card by card instead, and a slip in the counting can't get past it. Cards that last already
// can only be helped by stopping the backlog from growing.
fn works_when_played(remedy: Remedy, plan: Plan, does_last: Bool) -> Bool {
  claim result == (remedy.is_enough(plan, none) and (not does_last or remedy.keeps_up(plan)))

  fixed = remedy.applied_to(copy plan)
  if does_last and outlook.nightly_growth(fixed) > 0 { return false }
  outlook.first_shortage(trip.run(fixed, none)) is none
}

pub spec fn Remedy.is_enough(self, plan: Plan, big_day: Int?) -> Bool {
  if @applied_to(plan) returns fixed { lasts(fixed, big_day, plan.days) }
}

spec fn with_hours(plan: Plan, hours: Hours) -> Plan {
  Plan { ..plan, camp: Camp { ..plan.camp, generator_hours: hours } }
}

spec fn Remedy.keeps_up(self, plan: Plan) -> Bool {
  if @applied_to(plan) returns fixed { outlook.nightly_growth(fixed) <= 0 }
}

// Whatever the packing list marks short for an extraordinary day, which is `needed`. It would take
// a trip for each day to try it, so that it's enough rests on the proof in promises.stet.
pub fn for_any_big_day(plan: Plan, needed: Packing) -> Remedy? {
  proved require needed.cards.size == plan.cameras.size

  // It's offered just when something is short, unless a plan couldn't hold so many.
  spec lacks_cards = any index, camera in plan.cameras { camera.cards < needed.cards[index] }
  spec lacks_drives = plan.drives is some(owned) and owned < needed.drives
  claim (result is not none) == ((lacks_cards or lacks_drives) and can_be_entered(plan, needed))

  // It adds nothing that isn't needed, and takes nothing away.
  claim if result is some(remedy) and remedy.applied_to(plan) returns ready {
    is_topped_up(plan, needed, ready)
  }

  if needed.cards.any(count => count > max_cards) { return none }
  cards = topped_up(plan, needed.cards)
  is_short_of_drives = packing.shortfall(needed.drives, plan.drives) is not none
  drives: DriveCount? = if is_short_of_drives { try DriveCount.of(needed.drives) } else { none }
  if cards is none and drives is none { none } else { :pack_more(cards, drives) }
}

pub spec fn can_be_entered(plan: Plan, needed: Packing) -> Bool {
  (every count in needed.cards { count <= max_cards })
    and (plan.drives is none or needed.drives <= max_drives)
}

// Whether `ready` is the plan with each count raised to what's needed. Drives that the crew hasn't
// entered stay that way.
pub spec fn is_topped_up(plan: Plan, needed: Packing, ready: Plan) -> Bool {
  has_same_usual_day(plan, ready)
    and ready.days == plan.days
    and ready.stretches == plan.stretches
    and needed.cards.size == plan.cameras.size
    and (every index, camera in plan.cameras {
      ready.cameras[index].cards == max(camera.cards, needed.cards[index])
    })
    and match plan.drives {
      none => ready.drives is none
      some(owned) => ready.drives is some(count) and count == max(owned, needed.drives)
    }
}

// The hours are a quarter-hour or the hours in camp, and keep up with a usual day if the night has
// room. The cards wouldn't last with any earlier quarter-hour that keeps up.
spec fn is_first_to_last(plan: Plan, hours: Hours) -> Bool {
  work = footage.hauls_on(plan, :ordinary).sum(footage.Haul.seconds)
  (hours == plan.camp.hours_in_camp or (hours.units % 25 == 0 and seconds_in(hours) >= work))
    and every fewer: Hours {
      if fewer < hours and fewer.units % 25 == 0 and seconds_in(fewer) >= work {
        not lasts(with_hours(plan, fewer), none, plan.days)
      }
    }
}

// The usual hours to offer. Keeping up may not be enough, since a stretch can leave a backlog that
// the usual nights have to clear. Returns none if no hours would make the cards last.
fn hours_to_last(plan: Plan) -> Hours? {
  claim match result {
    none => every hours: Hours { not lasts(with_hours(plan, hours), none, plan.days) }
    some(hours) => hours <= plan.camp.hours_in_camp
      and lasts(with_hours(plan, hours), none, plan.days)
      and is_first_to_last(plan, hours)
      and if plan.stretches.is_empty() { hours == hours_to_keep_up(plan) }
  }

  in_camp = plan.camp.hours_in_camp

  // More hours never do worse, so if the whole night won't do, there's nothing to search for.
  prove every other: Hours {
    if lasts(with_hours(plan, other), none, plan.days) {
      lasts(with_hours(plan, in_camp), none, plan.days)
    }
  } by {
    // The whole night is at least as far through the queue as any other hours are.
    no_hours_do_better(plan, in_camp, other)
  }

  if not Remedy.run_longer(in_camp).makes_the_cards_last(plan) { return none }
  var hours = hours_to_keep_up(plan)
  proof if plan.stretches.is_empty() { no_hours_do_better(plan, hours, in_camp) }
  while hours < in_camp and not Remedy.run_longer(hours).makes_the_cards_last(plan) {
    // Every earlier quarter-hour that keeps up has been tried.
    invariant hours <= in_camp and is_first_to_last(plan, hours)
    decreases in_camp.units - hours.units

    hours = Hundredths.units(min(hours.units + 25, in_camp.units))
  }

  hours
}

// Rounds up to a quarter of an hour, and stops at the hours in camp.
fn hours_to_keep_up(plan: Plan) -> Hours {
  claim result <= plan.camp.hours_in_camp and is_first_to_last(plan, result)
  claim seconds_in(result) >= footage.seconds_of_work(plan, :ordinary)
    or result == plan.camp.hours_in_camp

  quarters = footage.seconds_of_work(plan, :ordinary).ceil_div(900)
  Hundredths.units(min(quarters * 25, plan.camp.hours_in_camp.units))
}

// Gives each camera the cards that it needs, and takes none away. Returns none if the crew has them
// already, or if they're more than a plan can hold.
fn topped_up(plan: Plan, needed: [Int]) -> List<CardCount>? {
  proved require needed.size == plan.cameras.size
  claim match result {
    none => (any count in needed { count > max_cards })
      or every index, camera in plan.cameras { camera.cards >= needed[index] }
    some(counts) => counts.size == needed.size
      and (every index, camera in plan.cameras {
        counts[index] == max(camera.cards, needed[index])
      })
      and any index, camera in plan.cameras { camera.cards < needed[index] }
  }

  var counts = List<CardCount>()
  for index, camera in plan.cameras {
    counts.push(try CardCount.of(max(camera.cards, needed[index])))
  }

  if counts == plan.cameras.map(camera => camera.cards) { none } else { counts }
}
