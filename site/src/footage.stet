// How much a camera films in a day, and how long that takes to back up. Sizes are in megabytes and
// times are in seconds, and both are rounded up, so that no rounding leaves the crew short.
import ./plan {
  BigDay, Camera, Camp, Copies, Minutes, Plan, has_same_usual_day, max_cameras, minutes_in_a_day,
}

part proofs/footage

// These follow from the plan's limits: the largest card, and that card at the lowest speed.
pub type CardLoad = Int where 1 <= it <= 16_000_000
pub type PassSeconds = Int where 1 <= it <= 16_000_000

// So do these, for one camera's day: 48 hours at the top rate, and four copies of that at 1 MB/s.
pub const max_haul_megabytes = 2_160_000_000
pub const max_haul_seconds = 8 * max_haul_megabytes

pub data Shooting { ordinary: Minutes, slow: Minutes }

pub fn ordinary_shooting(camera: Camera) -> Shooting {
  claim result.ordinary == camera.ordinary_minutes and result.slow == camera.slow_minutes

  Shooting { ordinary: camera.ordinary_minutes, slow: camera.slow_minutes }
}

// The extra minutes stop where the day does, and slow motion has the first call on them.
pub fn big_shooting(camera: Camera, big_day: BigDay) -> Shooting {
  claim result.ordinary >= camera.ordinary_minutes and result.slow >= camera.slow_minutes
  spec ordinary = camera.ordinary_minutes * big_day.ordinary_times
  spec slow = camera.slow_minutes * big_day.slow_times
  claim if ordinary + slow <= minutes_in_a_day {
    result.ordinary == ordinary and result.slow == slow
  }

  // It stops at 24 hours. The form only warns of an ordinary day that's longer, which stays as it
  // is.
  spec usual = camera.ordinary_minutes + camera.slow_minutes
  claim result.ordinary + result.slow == max(usual, min(ordinary + slow, minutes_in_a_day))
  claim result.ordinary <= ordinary and result.slow <= slow
  claim result.slow == slow or result.ordinary == camera.ordinary_minutes

  room = max(0, minutes_in_a_day - camera.ordinary_minutes - camera.slow_minutes)
  more_slow = min(room, camera.slow_minutes * (big_day.slow_times - 1))
  more_ordinary = min(room - more_slow, camera.ordinary_minutes * (big_day.ordinary_times - 1))
  Shooting {
    ordinary: camera.ordinary_minutes + more_ordinary,
    slow: camera.slow_minutes + more_slow,
  }
}

pub fn megabytes_filmed(camera: Camera, shooting: Shooting) -> Size {
  // The rates are in megabits a second, and only the last megabyte is rounded up.
  spec ordinary = shooting.ordinary * 60 * camera.ordinary_rate
  spec slow = shooting.slow * 60 * camera.slow_rate
  claim (result - 1) * 8 < ordinary + slow <= result * 8
  claim result <= max_haul_megabytes

  megabits = 60 * (shooting.ordinary * camera.ordinary_rate + shooting.slow * camera.slow_rate)
  megabits.ceil_div(8)
}

// The backup of one card. It goes in rounds, each of which is a copy and then a check.
pub data Job {
  megabytes: CardLoad,
  copies: Copies,
  is_at_once: Bool,
  copy_seconds: PassSeconds,
  check_seconds: PassSeconds,
}

pub fn Job.new(megabytes: CardLoad, camera: Camera, camp: Camp) -> Job {
  claim result.megabytes == megabytes and result.copies == camp.copies
  claim result.is_at_once == camp.copies_at_once

  // No copy goes faster than the reader or the drive can.
  claim result.copy_seconds * camera.reader_speed >= megabytes
  claim result.copy_seconds * camp.write_speed >= megabytes
  claim result.check_seconds * camp.check_speed >= megabytes

  // Nor is it given a second more than it needs, which would overstate the cards to pack.
  claim (result.copy_seconds - 1) * min(camera.reader_speed, camp.write_speed) < megabytes
  claim (result.check_seconds - 1) * camp.check_speed < megabytes

  // Each copy takes its turn, unless the plan says that they're written at once.
  spec one_copy = result.copy_seconds + result.check_seconds
  claim result.seconds() == if camp.copies_at_once { one_copy } else { camp.copies * one_copy }
  claim result.seconds() <= 8 * megabytes

  Job {
    megabytes,
    copies: camp.copies,
    is_at_once: camp.copies_at_once,
    copy_seconds: megabytes.ceil_div(min(camera.reader_speed, camp.write_speed)),
    check_seconds: megabytes.ceil_div(camp.check_speed),
  }
}

// How long it takes to make and check this many more copies.
pub fn Job.seconds_for(self, copies: Int) -> Int {
  rounds = if @is_at_once { min(copies, 1) } else { copies }
  rounds * (@copy_seconds + @check_seconds)
}

pub fn Job.seconds(self) -> Int { @seconds_for(@copies) }

// What one camera brings back in one day: some full cards, and then a last one that may be only
// partly filled. `camera` is its position in the plan.
pub data Haul { camera: Size, full_cards: u32, full: Job, last: Job }

// Returns none if the camera films nothing.
pub fn haul(index: Size, camera: Camera, shooting: Shooting, camp: Camp) -> Haul? {
  claim (result is none) == (megabytes_filmed(camera, shooting) == 0)
  claim if result is some(it) {
    it.camera == index
      and it.megabytes() == megabytes_filmed(camera, shooting)
      and it.last.megabytes <= it.full.megabytes == camera.card_size * 1000
      and it.requires(camp.copies)
  }

  // It takes the fewest cards that hold it, and each is backed up at this camera's speeds.
  claim if result is some(it) {
    it.cards() == megabytes_filmed(camera, shooting).ceil_div(camera.card_size * 1000)
      and it.full == Job(it.full.megabytes, camera, camp)
      and it.last == Job(it.last.megabytes, camera, camp)
  }

  claim if result is some(it) { it.seconds() <= 8 * it.megabytes() }

  megabytes = megabytes_filmed(camera, shooting)
  if megabytes == 0 { return none }
  capacity = camera.card_size * 1000
  full_cards = (megabytes - 1) / capacity
  Haul {
    camera: index,
    full_cards: u32(full_cards),
    full: Job(capacity, camera, camp),
    last: Job(megabytes - full_cards * capacity, camera, camp),
  }
}

pub spec fn Haul.requires(self, copies: Int) -> Bool {
  @full.copies == copies and @last.copies == copies
}

pub fn Haul.cards(self) -> Int { Int(@full_cards) + 1 }

pub fn Haul.megabytes(self) -> Int { @full_cards * @full.megabytes + @last.megabytes }

pub fn Haul.seconds(self) -> Int { @full_cards * @full.seconds() + @last.seconds() }

// The footage that's missed, and the work that's made, if the camera has only `ready` cards.
pub spec fn Haul.missed_with(self, ready: Int) -> Int {
  if ready >= @cards() { 0 } else { @megabytes() - ready * @full.megabytes }
}

pub spec fn Haul.seconds_with(self, ready: Int) -> Int {
  if ready >= @cards() { @seconds() } else { ready * @full.seconds() }
}

// The work on the haul's last few cards, which are the last to be copied.
pub fn Haul.seconds_for_last(self, cards: Size) -> Int {
  if cards == 0 { 0 } else { @last.seconds() + (cards - 1) * @full.seconds() }
}

// How many of the haul's cards aren't ready while this much of its work is still to do.
pub fn Haul.cards_held(self, seconds_left: Size) -> Size {
  claim result <= @cards()
  claim result == @cards() or @seconds_for_last(result) >= seconds_left
  claim result == 0 or @seconds_for_last(result - 1) < seconds_left

  if seconds_left == 0 { return 0 }
  full_cards = max(0, seconds_left - @last.seconds()).ceil_div(@full.seconds())
  min(full_cards + 1, @cards())
}

// The work on those of the haul's cards that don't fit in so many megabytes.
pub fn Haul.seconds_beyond(self, room: Int) -> Int {
  if room >= @megabytes() { return 0 }
  @seconds() - min(max(room, 0) / @full.megabytes, Int(@full_cards)) * @full.seconds()
}

// A day of `rest` has no filming.
pub type DayKind = ordinary | big | rest

pub spec fn minutes_on(plan: Plan, kind: DayKind, camera: Camera) -> Shooting {
  match kind {
    :ordinary => ordinary_shooting(camera)
    :big => big_shooting(camera, plan.big_day)
    :rest => Shooting { ordinary: 0, slow: 0 }
  }
}

pub spec fn megabytes_on(plan: Plan, kind: DayKind, camera: Camera) -> Int {
  megabytes_filmed(camera, minutes_on(plan, kind, camera))
}

// What all the cameras film in a day.
pub spec fn footage_on(plan: Plan, kind: DayKind) -> Int {
  plan.cameras.sum(camera => megabytes_on(plan, kind, camera))
}

pub spec fn haul_on(plan: Plan, kind: DayKind, index: Size) -> Haul? {
  require index < plan.cameras.size

  haul(index, plan.cameras[index], minutes_on(plan, kind, plan.cameras[index]), plan.camp)
}

// The hauls of the plan's first `count` cameras.
spec fn first_hauls(plan: Plan, kind: DayKind, count: Int) -> [Haul] {
  require 0 <= count <= plan.cameras.size
  claim result.size <= if kind is :rest { 0 } else { count }
  claim every it in result { it.camera < count and haul_on(plan, kind, it.camera) == it }
  claim every index in 0..count {
    if haul_on(plan, kind, index) is some(it) { result.has(it) }
  }

  claim are_in_camera_order(result)
  claim every it in result {
    it.megabytes() <= max_haul_megabytes and it.seconds() <= max_haul_seconds
  }

  claim 0 <= result.sum(Haul.megabytes) <= count * max_haul_megabytes

  if count == 0 { return [] }
  earlier = first_hauls(plan, kind, count - 1)
  if haul_on(plan, kind, count - 1) is some(it) { earlier + [it] } else { earlier }
}

// A haul from each camera that films, in the plan's order.
pub spec fn hauls_on(plan: Plan, kind: DayKind) -> [Haul] {
  first_hauls(plan, kind, plan.cameras.size)
}

pub spec fn are_in_camera_order(day: [Haul]) -> Bool {
  every later in 0..day.size {
    every earlier in 0..later { day[earlier].camera < day[later].camera }
  }
}

// A day's hauls, in the order that they're copied.
pub fn hauls(plan: Plan, kind: DayKind) -> List<Haul> {
  claim every it in result { it.requires(plan.camp.copies) }
  claim result == hauls_on(plan, kind)
  claim result.sum(Haul.megabytes) == footage_on(plan, kind)

  var found = List<Haul>()
  for index, camera in plan.cameras {
    invariant found == first_hauls(plan, kind, index)
    invariant found.sum(Haul.megabytes)
      == plan.cameras[..index].sum(it => megabytes_on(plan, kind, it))

    shooting = match kind {
      :ordinary => ordinary_shooting(camera)
      :big => big_shooting(camera, plan.big_day)
      :rest => Shooting { ordinary: 0, slow: 0 }
    }

    if haul(index, camera, shooting, plan.camp) is some(filmed) { found.push(filmed) }
  }

  found
}

// Whether these could be hauls from one day, which keeps their sums well inside an Int.
pub spec fn are_within_limits(day: [Haul]) -> Bool {
  day.size <= max_cameras and every it in day { it.seconds() <= max_haul_seconds }
}

pub fn total_seconds(day: [Haul]) -> Int {
  proved require are_within_limits(day)
  claim never panics
  claim result == day.sum(Haul.seconds) and 0 <= result <= day.size * max_haul_seconds

  var seconds = 0
  for at, it in day {
    invariant seconds == day[..at].sum(Haul.seconds) and 0 <= seconds <= at * max_haul_seconds

    seconds += it.seconds()
  }

  seconds
}

pub fn seconds_of_work(plan: Plan, kind: DayKind) -> Int {
  claim result == hauls_on(plan, kind).sum(Haul.seconds)

  total_seconds(hauls(plan, kind))
}

pub fn megabytes_in_a_day(plan: Plan, kind: DayKind) -> Int {
  claim result == footage_on(plan, kind)
  claim 0 <= result <= max_cameras * max_haul_megabytes

  hauls(plan, kind).sum(Haul.megabytes)
}
