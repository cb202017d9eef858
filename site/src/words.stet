// How quantities and cameras are written on the page.
import unicode
import ./card { CardId }
import ./plan { Camp, Hours, Plan, seconds_in }
import ./trip { Day }

pub const no_big_day = "No day has filming, so there's no day to be extraordinary."

// Rounds up, so that work that's still to do never reads as none.
pub fn duration(seconds: Int) -> Text {
  total = seconds.ceil_div(60)
  (hours, minutes) = (total / 60, total % 60)
  if hours == 0 { return "{minutes} min" }
  if minutes == 0 { "{hours.with_commas()} h" } else { "{hours.with_commas()} h {minutes} min" }
}

// Hours from the plan aren't rounded, or they could read as more than the crew has.
pub fn exact_hours(time: Hours) -> Text {
  seconds = seconds_in(time)
  if seconds % 60 == 0 { duration(seconds) } else { "{hundredths(time.units)} h" }
}

// What brings a night's work to an end. It follows "the".
pub fn night_end(camp: Camp) -> Str {
  if camp.generator_outlasts_night() { "time in camp ends" } else { "generator stops" }
}

pub fn drives_full(night: Int) -> Text {
  "The backing up stops on night {night}, with no room on the drives for the next card."
}

// What follows a sentence on whether a trip's cards last, if its drives fill up.
pub fn backups_stop(days: [Day]) -> Text {
  night = trip.night_drives_fill(days) else return ""
  link = if trip.megabytes_missed(days) == 0 { "but" } else { "and" }
  ", {link} the backing up stops on night {night}"
}

// With stretches, what's said of the usual hours isn't true of every night.
pub fn on_a_usual_night(plan: Plan) -> Str {
  if plan.stretches.is_empty() { "" } else { " on a usual night" }
}

// What to call a day on which the extraordinary one could fall.
pub fn filming_day(plan: Plan) -> Str {
  if plan.filming_days() == plan.days { "day" } else { "filming day" }
}

// Rounds up, to a gigabyte or to a hundredth of a terabyte.
pub fn size(megabytes: Int) -> Text {
  gigabytes = megabytes.ceil_div(1000)
  if gigabytes < 1000 { "{gigabytes} GB" } else { "{hundredths(gigabytes.ceil_div(10))} TB" }
}

pub fn hundredths(count: Int) -> Text {
  (whole, part) = ((count / 100).with_commas(), count % 100)
  if part == 0 { return whole }
  if part % 10 == 0 { "{whole}.{part / 10}" } else { "{whole}.{part.zero_pad(2)}" }
}

pub fn cards(count: Int) -> Text { count.with_noun("card", "cards") }

pub fn drives(count: Int) -> Text { count.with_noun("drive", "drives") }

// Crews letter their cameras, and label each card with its camera's letter.
pub fn letter(camera: Size) -> Text { "{Char(u8(65 + camera))}" }

pub fn card_label(id: CardId) -> Text { "{letter(id.camera)}{id.number}" }

// If two cameras have one name, they all get their letters.
pub fn camera_name(plan: Plan, camera: Size) -> Text {
  keys = List.filled_by(plan.cameras.size, index => unicode.name_key(given_name(plan, index)))
  name = given_name(plan, camera)
  if Set.of(keys).size == keys.size { name } else { "{name} ({letter(camera)})" }
}

fn given_name(plan: Plan, camera: Size) -> Text {
  name = unicode.trim(plan.cameras[camera].name)
  if name.is_empty() { "Camera {letter(camera)}" } else { name }
}

pub fn stretch_name(plan: Plan, stretch: Size) -> Text {
  name = unicode.trim(plan.stretches[stretch].name)
  if name.is_empty() { "Stretch {stretch + 1}" } else { name }
}

// The stretches that make a day or its night differ, or "" if none does.
pub fn stretch_names(plan: Plan, day: Int) -> Text {
  var names = List<Text>()
  for index, stretch in plan.stretches {
    if stretch.differs() and stretch.covers(day, plan.days) {
      names.push(stretch_name(plan, index))
    }
  }

  listed(names)
}

// What those stretches come to, with the hours that are counted.
pub fn difference(plan: Plan, day: Int) -> Text {
  var parts = List<Text>()
  if not plan.films_on(day) { parts.push("no filming") }
  if plan.own_hours_on(day) is some(hours) {
    parts.push(generator(hours, limit: plan.camp_on(day).hours_in_camp))
  }

  parts.join(", ")
}

pub fn generator(hours: Hours, limit: Hours = 24) -> Text {
  if hours == 0 { "no generator" } else { "{exact_hours(min(hours, limit))} of generator" }
}

pub fn camera_names(plan: Plan, cameras: [Size]) -> Text {
  listed(cameras.map(camera => camera_name(plan, camera)))
}

fn listed(names: [Text]) -> Text {
  last = names.last() else return ""
  if names.size == 1 { last } else { "{names[..names.size - 1].join(", ")} and {last}" }
}

expect [0, 1, 3600, 3601, 4950].map(duration)
  == ["0 min", "1 min", "1 h", "1 h 1 min", "1 h 23 min"]

expect [0, 1, 999_000, 999_001, 1_500_000, 2_041_000].map(size)
  == ["0 GB", "1 GB", "999 GB", "1 TB", "1.5 TB", "2.05 TB"]
