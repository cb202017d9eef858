// How many cards and drives to pack. This counts what the filming calls for, whatever cards the
// crew has. If the plan has too few drives, it includes the cards that they'd leave held.
import ./demand { most_in_use, queue_at_dusk }
import ./footage { Haul }
import ./plan { Camp, Plan, max_cameras }
import ./queue { Load, haul_loads, loads_of, tail, total, worked }

part proofs/packing

// `cards` has a count for each camera.
pub data Packing { cards: List<Int>, megabytes: Int, drives_per_copy: Int, drives: Int }

pub fn for_ordinary_trip(plan: Plan) -> Packing {
  claim never panics
  claim is_just_enough(result.cards, plan, none)
  spec filming_days = plan.filming_days_to(plan.days)
  claim result.has_drives_for(filming_days * footage.footage_on(plan, :ordinary), plan.camp)

  megabytes = plan.filming_days() * footage.megabytes_in_a_day(plan, :ordinary)
  with_drives(cards_needed(plan, none), megabytes, plan.camp)
}

// Nobody knows when the extraordinary day will come, so this is enough on any filming day.
pub fn for_any_big_day(plan: Plan) -> Packing {
  claim never panics
  claim is_just_enough_for_any_day(result.cards, plan, plan.days)
  spec days = plan.filming_days_to(plan.days)
  spec filmed = (days - 1) * footage.footage_on(plan, :ordinary) + footage.footage_on(plan, :big)
  claim result.has_drives_for(if days == 0 { 0 } else { filmed }, plan.camp)

  var cards = List.filled(plan.cameras.size, 0)
  for big_day in 1..=plan.days {
    // The counts cover each filming day that has been tried so far.
    invariant is_just_enough_for_any_day(cards, plan, big_day - 1)

    if plan.films_on(big_day) { raise(edit cards, cards_needed(plan, big_day)) }
  }

  filming_days = plan.filming_days()
  if filming_days == 0 { return with_drives(cards, 0, plan.camp) }
  ordinary = (filming_days - 1) * footage.megabytes_in_a_day(plan, :ordinary)
  with_drives(cards, ordinary + footage.megabytes_in_a_day(plan, :big), plan.camp)
}

pub spec fn is_just_enough(cards: [Int], plan: Plan, big_day: Int?) -> Bool {
  cards.size == plan.cameras.size
    and every camera, count in cards { count == most_in_use(plan, big_day, plan.days, camera) }
}

// Each count is the one for the camera's worst choice among the filming days from 1 to `last`.
pub spec fn is_just_enough_for_any_day(cards: [Int], plan: Plan, last: Int) -> Bool {
  cards.size == plan.cameras.size and every camera, count in cards {
    (every big_day in 1..=last {
      if plan.films_on(big_day) { most_in_use(plan, big_day, plan.days, camera) <= count }
    })
      and (count == 0 or any big_day in 1..=last {
        plan.films_on(big_day) and most_in_use(plan, big_day, plan.days, camera) == count
      })
  }
}

// What each kind of filming day brings back, worked out once for a whole trip.
type DailyHauls { ordinary: List<Haul>, big: List<Haul> }

fn DailyHauls.new(plan: Plan) -> DailyHauls {
  DailyHauls { ordinary: footage.hauls(plan, :ordinary), big: footage.hauls(plan, :big) }
}

fn DailyHauls.on(self, plan: Plan, big_day: Int?, day: Int) -> [Haul] {
  if not plan.films_on(day) { return [] }
  if big_day == day { @big } else { @ordinary }
}

// The most cards that each camera has out of use at once, which is at the end of a day's filming.
pub fn cards_needed(plan: Plan, big_day: Int?) -> List<Int> {
  claim is_just_enough(result, plan, big_day)

  daily = DailyHauls(plan)
  stranded = seconds_stranded(plan, big_day)
  var most = List.filled(plan.cameras.size, 0), filmed = List<Haul>(), backlog = 0
  for day in 1..=plan.days {
    invariant 0 <= backlog <= (day - 1) * max_cameras * footage.max_haul_seconds
    invariant every camera, count in most { count == most_in_use(plan, big_day, day - 1, camera) }

    // `filmed` and `backlog` stand for the plain queue, with no need to list its cards.
    invariant is_left_over(plan, big_day, day - 1, filmed, backlog)

    today = daily.on(plan, big_day, day)
    proof next_day(plan, big_day, day, filmed, backlog, today)
    filmed.extend(today)
    backlog += footage.total_seconds(today)
    in_use = cards_held(filmed, backlog, plan.cameras.size)
    prove every camera, count in in_use { count == demand.cards_in_use(plan, big_day, day, camera) }
    raise(edit most, in_use)
    backlog = max(stranded[day - 1], backlog - plan.night_seconds(day))
  }

  most
}

// For each night, the work on the cards so far that the crew's drives have no room for.
pub fn seconds_stranded(plan: Plan, big_day: Int?) -> List<Int> {
  claim result.size == plan.days
  claim every i, seconds in result { seconds == demand.stranded(plan, big_day, i + 1) }

  room = plan.drive_room() else return List.filled(plan.days, 0)
  daily = DailyHauls(plan)
  var nights = List<Int>(), seconds = 0, room_left: Int = room
  for day in 1..=plan.days {
    invariant is_stranded(demand.filmed_by(plan, big_day, day - 1), room, seconds, room_left)
    invariant seconds <= (day - 1) * max_cameras * footage.max_haul_seconds
    invariant room - room_left <= (day - 1) * max_cameras * footage.max_haul_megabytes

    today = daily.on(plan, big_day, day)
    spec earlier = demand.filmed_by(plan, big_day, day - 1)
    for at, haul in today {
      invariant is_stranded(earlier + loads_of(today[..at]), room, seconds, room_left)
      invariant seconds <= ((day - 1) * max_cameras + at) * footage.max_haul_seconds
      invariant room - room_left <= ((day - 1) * max_cameras + at) * footage.max_haul_megabytes

      proof queue.beyond_join(earlier + loads_of(today[..at]), haul_loads(haul), room)
      proof queue.beyond_of_haul(haul, room_left)
      seconds += haul.seconds_beyond(room_left)
      room_left -= haul.megabytes()
    }

    nights.push(seconds)
  }

  nights
}

// Whether the crew's cards last the ordinary trip. It's much quicker than playing the trip out.
pub fn has_enough(plan: Plan) -> Bool {
  claim result == demand.lasts(plan, none, plan.days)

  for camera, count in cards_needed(plan, none) {
    if plan.cameras[camera].cards < count { return false }
  }

  true
}

// How many more cards or drives the crew needs. It's none if they have enough, or haven't said.
pub fn shortfall(needed: Int, have: Size?) -> Int? {
  claim never panics
  claim (result is not none) == (have is some(owned) and owned < needed)
  claim if result is some(missing) { have is some(owned) and owned + missing == needed }

  owned = try have
  if owned < needed { needed - owned } else { none }
}

// Cards are copied oldest first, so the backlog is always the end of what has been filmed.
fn cards_held(filmed: [Haul], backlog: Size, cameras: Size) -> List<Int> {
  proved require cameras <= max_cameras, every haul in filmed { haul.camera < cameras }
  claim result.size == cameras
  claim every camera, count in result { count == queue.held(loads_of(filmed), backlog, camera) }

  var held = List.filled(cameras, 0), seconds_left: Int = backlog
  for at, haul in reverse filmed {
    invariant every camera, count in held {
      count + queue.held(loads_of(filmed[..at]), seconds_left, camera)
        == queue.held(loads_of(filmed), backlog, camera)
    }

    if seconds_left <= 0 { break }
    prove every camera in 0..cameras {
      queue.held(loads_of(filmed[..at + 1]), seconds_left, camera)
        == queue.held(loads_of(filmed[..at]), seconds_left - haul.seconds(), camera)
          + if camera == haul.camera { haul.cards_held(seconds_left) } else { 0 }
    } by {
      last_haul(filmed[..at], haul, seconds_left, camera)
    }

    held[haul.camera] += haul.cards_held(seconds_left)
    seconds_left -= haul.seconds()
  }

  held
}

fn raise(edit counts: List<Int>, at_least: [Int]) {
  proved require counts.size == at_least.size
  claim counts.size == at_least.size
  claim every camera, count in counts { count == max((old counts)[camera], at_least[camera]) }

  for camera, count in at_least { counts[camera] = max(counts[camera], count) }
}

// There's a set for each copy, which holds all the footage and wouldn't with one drive fewer.
pub spec fn Packing.has_drives_for(self, megabytes: Int, camp: Camp) -> Bool {
  room = camp.drive_size.units * 10_000 * camp.drive_fill / 100
  @megabytes == megabytes
    and @drives == @drives_per_copy * camp.copies
    and (@drives_per_copy - 1) * room < megabytes <= @drives_per_copy * room
}

// Each copy has a set of drives to itself, since two copies on one drive would be lost together.
fn with_drives(take cards: List<Int>, megabytes: Size, camp: Camp) -> Packing {
  claim result.cards == cards and result.has_drives_for(megabytes, camp)

  drives_per_copy = megabytes.ceil_div(camp.megabytes_per_drive())
  Packing { cards, megabytes, drives_per_copy, drives: drives_per_copy * camp.copies }
}
