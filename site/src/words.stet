// How quantities, and the names of cameras, cards and stretches, are written on the page.
import unicode
import ./card { CardId }
import ./plan { Hours, Plan, seconds_in }

// Rounds up, so that work that's still to do never reads as none.
pub fn duration(seconds: Int) -> Text {
  total = seconds.ceil_div(60)
  (hours, minutes) = (total / 60, total % 60)
  if hours == 0 { return "{minutes} min" }
  if minutes == 0 { "{hours.with_commas()} h" } else { "{hours.with_commas()} h {minutes} min" }
}

// Hours from the plan aren't rounded, or they could read as more than the crew has.
pub fn exact_hours(time: Hours) -> Text {
  seconds = seconds_in(time)
  if seconds % 60 == 0 { duration(seconds) } else { "{hundredths(time.units)} h" }
}

// Rounds up, to a gigabyte or to a hundredth of a terabyte.
pub fn size(megabytes: Int) -> Text {
  gigabytes = megabytes.ceil_div(1000)
  if gigabytes < 1000 { "{gigabytes} GB" } else { "{hundredths(gigabytes.ceil_div(10))} TB" }
}

pub fn hundredths(count: Int) -> Text {
  (whole, part) = ((count / 100).with_commas(), count % 100)
  if part == 0 { return whole }
  if part % 10 == 0 { "{whole}.{part / 10}" } else { "{whole}.{part.zero_pad(2)}" }
}

pub fn cards(count: Int) -> Text { count.with_noun("card", "cards") }

pub fn drives(count: Int) -> Text { count.with_noun("drive", "drives") }

// Crews letter their cameras, and label each card with its camera's letter.
pub fn letter(camera: Size) -> Text { "{Char(u8(65 + camera))}" }

pub fn card_label(id: CardId) -> Text { "{letter(id.camera)}{id.number}" }

// If two cameras have one name, they all get their letters.
pub fn camera_name(plan: Plan, camera: Size) -> Text {
  keys = List.filled_by(plan.cameras.size, index => unicode.name_key(given_name(plan, index)))
  name = given_name(plan, camera)
  if Set.of(keys).size == keys.size { name } else { "{name} ({letter(camera)})" }
}

pub fn camera_names(plan: Plan, cameras: [Size]) -> Text {
  listed(cameras.map(camera => camera_name(plan, camera)))
}

fn given_name(plan: Plan, camera: Size) -> Text {
  name = unicode.trim(plan.cameras[camera].name)
  if name.is_empty() { "Camera {letter(camera)}" } else { name }
}

pub fn stretch_name(plan: Plan, stretch: Size) -> Text {
  name = unicode.trim(plan.stretches[stretch].name)
  if name.is_empty() { "Stretch {stretch + 1}" } else { name }
}

// The stretches that make a day or its night differ, or "" if none does.
pub fn stretch_names(plan: Plan, day: Int) -> Text {
  var names = List<Text>()
  for index, stretch in plan.stretches {
    if stretch.differs() and stretch.covers(day, plan.days) {
      names.push(stretch_name(plan, index))
    }
  }

  listed(names)
}

fn listed(names: [Text]) -> Text {
  last = names.last() else return ""
  if names.size == 1 { last } else { "{names[..names.size - 1].join(", ")} and {last}" }
}

expect [0, 1, 3600, 3601, 4950].map(duration)
  == ["0 min", "1 min", "1 h", "1 h 1 min", "1 h 23 min"]

expect [0, 1, 999_000, 999_001, 1_500_000, 2_041_000].map(size)
  == ["0 GB", "1 GB", "999 GB", "1 TB", "1.5 TB", "2.05 TB"]
