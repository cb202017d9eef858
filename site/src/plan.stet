// What the assistant enters. The limits are wider than any real shoot, and catch a slipped digit.
import json { Json }

pub const max_cameras = 6
pub const max_cards = 200
pub const max_drives = 999
pub const max_stretches = 30
pub const minutes_in_a_day = 1440

pub type Days = Int where 1 <= it <= 120
pub type Minutes = Int where 0 <= it <= minutes_in_a_day
pub type CardCount = Int where 0 <= it <= max_cards
pub type CardSize = Int where 1 <= it <= 16_000
pub type DriveCount = Int where 0 <= it <= max_drives
pub type Copies = Int where 1 <= it <= 4
pub type Percent = Int where 50 <= it <= 100
pub type Multiple = Int where 1 <= it <= 10

// Cameras are rated in megabits a second, but readers and drives in megabytes a second.
pub type DataRate = Int where 1 <= it <= 100_000
pub type Speed = Int where 1 <= it <= 20_000

pub type Hundredths = Decimal(2)
pub type Hours = Hundredths where 0 <= it <= 24
pub type DriveSize = Hundredths where 0.1 <= it <= 500

// Each camera has cards of its own, which no other camera can use. Slow motion is counted by how
// long the camera runs, and not by how long the clip plays.
pub data Camera {
  key id: Int,
  name: Text,
  ordinary_rate: DataRate,
  ordinary_minutes: Minutes,
  slow_rate: DataRate,
  slow_minutes: Minutes,
  card_size: CardSize,
  reader_speed: Speed,
  cards: CardCount,
}

pub data Camp {
  generator_hours: Hours,
  // From the cards' return to their going out again.
  hours_in_camp: Hours,
  copies: Copies,
  // Whether the copies are written side by side, and then checked side by side.
  copies_at_once: Bool,
  write_speed: Speed,
  check_speed: Speed,
  drive_size: DriveSize,
  drive_fill: Percent,
}

// A camp as it was saved or linked before plans had hours in camp.
data CampV1 {
  generator_hours: Hours,
  copies: Copies,
  copies_at_once: Bool,
  write_speed: Speed,
  check_speed: Speed,
  drive_size: DriveSize,
  drive_fill: Percent,
}

pub CampV1 is Json

pub Camp is Json {
  version = 2

  // The night is long enough for all of the generator's hours, so the plan's counts stay the same.
  fn upgrade(take saved: CampV1) -> Camp {
    claim result.night_seconds() == seconds_in(saved.generator_hours)

    Camp {
      generator_hours: saved.generator_hours,
      hours_in_camp: max(12, saved.generator_hours),
      copies: saved.copies,
      copies_at_once: saved.copies_at_once,
      write_speed: saved.write_speed,
      check_speed: saved.check_speed,
      drive_size: saved.drive_size,
      drive_fill: saved.drive_fill,
    }
  }
}

// The extraordinary day has so many times the minutes of an ordinary one.
pub data BigDay { day: Days, ordinary_times: Multiple, slow_times: Multiple }

// Days that differ from the usual, each with the night that follows it.
pub data Stretch {
  key id: Int,
  name: Text = "",
  first: Days,
  last: Days,
  has_no_filming: Bool = false,
  // The generator's hours, if they aren't the usual ones.
  own_hours: Hours? = none,
} where first <= last

pub data Plan {
  days: Days,
  cameras: List<Camera>,
  camp: Camp,
  big_day: BigDay,
  stretches: List<Stretch> = [],
  // All that the crew takes, for all the copies together. It's none if they haven't been bought.
  drives: DriveCount? = none,
}
  where 1 <= cameras.size <= max_cameras,
    cameras.all(camera => cameras.count(other => other.id == camera.id) == 1),
    stretches.size <= max_stretches,
    stretches.all(stretch => stretches.count(other => other.id == stretch.id) == 1)

// A link may be opened long after it was made, so it counts as saved too.
pub Plan is Json { is_saved = true }

pub fn seconds_in(hours: Hours) -> Int { hours.units * 36 }

// The time that a night has for copying and checking, which needs both the power and the cards.
pub fn Camp.night_seconds(self) -> Int {
  claim result * 100 == min(@generator_hours.units, @hours_in_camp.units) * 60 * 60

  seconds_in(min(@generator_hours, @hours_in_camp))
}

// Whether the generator would still be running when the cards go out again.
pub fn Camp.generator_outlasts_night(self) -> Bool { @generator_hours > @hours_in_camp }

// A hundredth of a terabyte is 10,000 MB, so each percent of that is 100 MB.
pub fn Camp.megabytes_per_drive(self) -> Int { @drive_size.units * @drive_fill * 100 }

// The megabytes that each copy's set of the crew's drives holds, or none if they haven't said.
pub fn Plan.drive_room(self) -> Size? {
  claim (result is none) == (@drives is none)
  claim if @drives is some(count) {
    result == count / @camp.copies * (@camp.drive_size.units * 10_000 * @camp.drive_fill / 100)
  }

  drives = try @drives
  drives / @camp.copies * @camp.megabytes_per_drive()
}

// The same plan for a crew whose drives never fill up. The counts to pack are worked out for it.
pub fn Plan.without_drive_limit(self) -> Plan {
  claim result == Plan { ..self, drives: none } and result.drive_room() is none

  Plan { ..self, drives: none }
}

// The drives were packed for this trip, so they set no limit on the nights that might follow it.
pub spec fn Plan.drive_room_on(self, night: Int) -> Size? {
  if night <= @days { @drive_room() } else { none }
}

// A stretch's days after the end of the trip count for nothing.
pub fn Stretch.covers(self, day: Int, trip_days: Days) -> Bool {
  @first <= day <= min(@last, trip_days)
}

pub fn Stretch.differs(self) -> Bool { @has_no_filming or @own_hours is not none }

pub fn Plan.films_on(self, day: Int) -> Bool {
  claim result
    == (day > @days
      or every it in @stretches { not (it.has_no_filming and it.first <= day <= it.last) })

  not @stretches.any(stretch => stretch.has_no_filming and stretch.covers(day, @days))
}

// How many of the first so many days have filming.
pub spec fn Plan.filming_days_to(self, day: Int) -> Int {
  claim 0 <= result <= max(day, 0)

  if day <= 0 {
    0
  } else {
    @filming_days_to(day - 1) + if @films_on(day) { 1 } else { 0 }
  }
}

pub fn Plan.filming_days(self) -> Int {
  claim result == @filming_days_to(@days)

  var count = 0
  for day in 1..=@days {
    if @films_on(day) { count += 1 }
  }

  count
}

// The fewest hours that any stretch gives the night after this day.
pub fn Plan.own_hours_on(self, day: Int) -> Hours? {
  claim every it in @stretches {
    if it.first <= day <= it.last and day <= @days and it.own_hours is some(hours) {
      result is some(fewest) and fewest <= hours
    }
  }

  claim result is none or any it in @stretches {
    it.first <= day <= it.last and day <= @days and it.own_hours == result
  }

  var fewest: Hours? = none
  for stretch in @stretches {
    hours = stretch.own_hours else continue
    if stretch.covers(day, @days) { fewest = min(hours, fewest else hours) }
  }

  fewest
}

// The camp as it is on the night after this day. With no filming the cards never leave, but only a
// stretch's own hours gain from that.
pub fn Plan.camp_on(self, day: Int) -> Camp {
  generator_hours = @own_hours_on(day) else return @camp
  Camp {
    ..@camp,
    generator_hours,
    hours_in_camp: if @films_on(day) { @camp.hours_in_camp } else { 24 },
  }
}

pub fn Plan.night_seconds(self, day: Int) -> Int {
  claim result == match @own_hours_on(day) {
    none => @camp.night_seconds()
    some(hours) => seconds_in(if @films_on(day) { min(hours, @camp.hours_in_camp) } else { hours })
  }

  @camp_on(day).night_seconds()
}

// Whether it's the hours in camp that limit one of a stretch's nights, to fewer than it gives.
pub fn Plan.cuts_short(self, stretch: Stretch) -> Bool {
  hours = stretch.own_hours else return false
  for day in stretch.first..=min(stretch.last, @days) {
    camp = @camp_on(day)
    if camp.hours_in_camp <= camp.generator_hours and camp.hours_in_camp < hours { return true }
  }

  false
}

// Whether another stretch gives one of its nights fewer hours.
pub fn Plan.overrules(self, stretch: Stretch) -> Bool {
  if stretch.own_hours is none { return false }
  for day in stretch.first..=min(stretch.last, @days) {
    if @own_hours_on(day) != stretch.own_hours { return true }
  }

  false
}

// What doesn't fit in 24 hours. The form warns of it, and it's counted as it was entered.
pub type Overrun = shooting | shooting_and_camp

pub fn Camera.overrun(self, camp: Camp) -> Overrun? {
  spec minutes = @ordinary_minutes + @slow_minutes
  claim (result is none) == (minutes * 100 + camp.hours_in_camp.units * 60 <= 24 * 60 * 100)
  claim (result == :shooting) == (minutes > 24 * 60)

  minutes_left = minutes_in_a_day - @ordinary_minutes - @slow_minutes
  if minutes_left < 0 { return :shooting }
  if minutes_left * 60 < seconds_in(camp.hours_in_camp) { :shooting_and_camp } else { none }
}

// A trip may be shortened after its extraordinary day was chosen, and that day then comes last.
pub fn Plan.chosen_big_day(self) -> Days {
  claim result == if @big_day.day <= @days { @big_day.day } else { @days }

  min(@big_day.day, @days)
}

// The first filming day from the chosen one on, or failing that the last, or none if no day films.
pub fn Plan.big_day_number(self) -> Days? {
  spec chosen = @chosen_big_day()
  claim match result {
    none => every day in 1..=@days { not @films_on(day) }
    some(used) => used <= @days
      and @films_on(used)
      and (every day in chosen..used { not @films_on(day) })
      and (used >= chosen or every day in used + 1..=@days { not @films_on(day) })
  }

  for day in @chosen_big_day()..=@days {
    if @films_on(day) { return day }
  }

  for day in reverse 1..@chosen_big_day() {
    if @films_on(day) { return day }
  }

  none
}

// Whether two plans differ in nothing but the crew's cards and the trip's length.
pub spec fn is_same_shoot(plan: Plan, other: Plan) -> Bool {
  has_same_usual_day(plan, other) and every day: Int { is_same_on(plan, other, day) }
}

// Whether two plans' stretches and drives do the same to a day and its night.
pub spec fn is_same_on(plan: Plan, other: Plan, day: Int) -> Bool {
  other.films_on(day) == plan.films_on(day)
    and other.own_hours_on(day) == plan.own_hours_on(day)
    and other.drive_room_on(day) == plan.drive_room_on(day)
}

// Whether they differ in nothing but the crew's cards and drives, the trip's length and the
// stretches.
pub spec fn has_same_usual_day(plan: Plan, other: Plan) -> Bool {
  other.camp == plan.camp
    and other.big_day == plan.big_day
    and other.cameras.size == plan.cameras.size
    and every index, camera in other.cameras {
      camera == Camera { ..plan.cameras[index], cards: camera.cards }
    }
}

// The smallest id that isn't taken, for a new camera or stretch.
pub fn free_id(taken: [Int]) -> Int {
  var id = 1
  while taken.has(id) { id += 1 }
  id
}
