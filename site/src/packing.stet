// How many cards and drives to pack. This counts what the filming calls for, whatever the crew has.
import ./footage { Haul }
import ./plan { Camp, Plan }

// `cards` has a count for each camera.
pub data Packing { cards: List<Int>, megabytes: Int, drives_per_copy: Int, drives: Int }

pub fn for_ordinary_trip(plan: Plan) -> Packing {
  claim result.has_drives_for(plan.days * footage.footage_on(plan, :ordinary), plan.camp)

  megabytes = plan.days * footage.megabytes_in_a_day(plan, :ordinary)
  with_drives(cards_needed(plan, none), megabytes, plan.camp)
}

// Nobody knows when the extraordinary day will come, so this is enough wherever it falls.
pub fn for_any_big_day(plan: Plan) -> Packing {
  spec other_days = (plan.days - 1) * footage.footage_on(plan, :ordinary)
  claim result.has_drives_for(other_days + footage.footage_on(plan, :big), plan.camp)

  var cards = List.filled(plan.cameras.size, 0)
  for big_day in 1..=plan.days { raise(edit cards, cards_needed(plan, big_day)) }
  ordinary = (plan.days - 1) * footage.megabytes_in_a_day(plan, :ordinary)
  with_drives(cards, ordinary + footage.megabytes_in_a_day(plan, :big), plan.camp)
}

// The most cards that each camera has out of use at once, which is at the end of a day's filming.
pub fn cards_needed(plan: Plan, big_day: Int?) -> List<Int> {
  (ordinary, big) = (footage.hauls(plan, :ordinary), footage.hauls(plan, :big))
  var most = List.filled(plan.cameras.size, 0), filmed = List<Haul>(), backlog = 0
  for day in 1..=plan.days {
    today = if big_day == day { big } else { ordinary }
    filmed.extend(today)
    backlog += today.sum(Haul.seconds)
    raise(edit most, cards_held(filmed, backlog, plan.cameras.size))
    backlog = max(0, backlog - plan.camp.generator_seconds())
  }

  most
}

// Cards are copied oldest first, so the backlog is always the end of what has been filmed.
fn cards_held(filmed: [Haul], backlog: Int, cameras: Size) -> List<Int> {
  var held = List.filled(cameras, 0), seconds_left = backlog
  for haul in reverse filmed {
    if seconds_left <= 0 { break }
    held[haul.camera] += haul.cards_held(seconds_left)
    seconds_left -= haul.seconds()
  }

  held
}

fn raise(edit counts: List<Int>, at_least: [Int]) {
  for camera, count in at_least { counts[camera] = max(counts[camera], count) }
}

// There's a set for each copy, which holds all the footage and wouldn't with one drive fewer.
pub spec fn Packing.has_drives_for(self, megabytes: Int, camp: Camp) -> Bool {
  room = camp.drive_size.units * 10_000 * camp.drive_fill / 100
  @megabytes == megabytes
    and @drives == @drives_per_copy * camp.copies
    and (@drives_per_copy - 1) * room < megabytes <= @drives_per_copy * room
}

// Each copy has a set of drives to itself, since two copies on one drive would be lost together.
fn with_drives(take cards: List<Int>, megabytes: Size, camp: Camp) -> Packing {
  claim result.has_drives_for(megabytes, camp)

  drives_per_copy = megabytes.ceil_div(usable_megabytes(camp))
  Packing { cards, megabytes, drives_per_copy, drives: drives_per_copy * camp.copies }
}

// A hundredth of a terabyte is 10,000 MB, so each percent of that is 100 MB.
fn usable_megabytes(camp: Camp) -> Int { camp.drive_size.units * camp.drive_fill * 100 }
