// The trip worked out again from README.md alone, for tests to compare the code and the page with.
// It must call none of the code's functions, or one mistake could be in both.
import ./plan { Camera, Camp, Plan }

// One camera at the end of a day's filming. `missed` is in megabytes, and the rest are cards.
pub data CameraDay { held: Int, filled: Int, spare: Int, short: Int, missed: Int }

pub data ModelDay {
  cameras: List<CameraDay>,
  filmed: Int,
  worked: Int,
  backlog: Int,
  held_overnight: Int,
  // Whether the night ends at a card that the drives can't hold.
  has_stopped: Bool,
}

data Waiting { camera: Int, seconds: Int, has_room: Bool }

fn megabytes(camera: Camera, ordinary_times: Int, slow_times: Int) -> Int {
  var slow: Int = camera.slow_minutes, ordinary: Int = camera.ordinary_minutes
  while slow < camera.slow_minutes * slow_times and slow + ordinary < 1440 { slow += 1 }
  while ordinary < camera.ordinary_minutes * ordinary_times and slow + ordinary < 1440 {
    ordinary += 1
  }

  (ordinary * 60 * camera.ordinary_rate + slow * 60 * camera.slow_rate).ceil_div(8)
}

fn backup_seconds(size: Int, camera: Camera, camp: Camp) -> Int {
  copying = max(size.ceil_div(camera.reader_speed), size.ceil_div(camp.write_speed))
  one_copy = copying + size.ceil_div(camp.check_speed)
  if camp.copies_at_once { one_copy } else { one_copy * camp.copies }
}

fn is_rest_day(plan: Plan, day: Int) -> Bool {
  plan.stretches.any(it => it.has_no_filming and it.first <= day and day <= it.last)
}

fn seconds_of_night(plan: Plan, day: Int) -> Int {
  var limits =
    plan.stretches.filter(it => it.first <= day and day <= it.last).filter_map(it => it.own_hours)
  if limits.is_empty() {
    limits = [plan.camp.generator_hours, plan.camp.hours_in_camp]
  } else if not is_rest_day(plan, day) {
    limits.push(plan.camp.hours_in_camp)
  }

  limits.sorted()[0].units * 3600 / 100
}

fn big_day(plan: Plan) -> Int? {
  filming = List.filled_by(plan.days, i => i + 1).filter(day => not is_rest_day(plan, day))
  filming.first_where(day => day >= plan.big_day.day) else filming.last()
}

// The footage would need so many drives for each copy.
fn drives_hold(plan: Plan, footage: Int) -> Bool {
  drives = plan.drives else return true
  per_drive = plan.camp.drive_size.units * 10_000 * plan.camp.drive_fill / 100
  footage.ceil_div(per_drive) * plan.camp.copies <= drives
}

pub fn play(plan: Plan, has_big_day: Bool) -> List<ModelDay> {
  var days = List<ModelDay>(), waiting = List<Waiting>(), on_the_trip = 0
  for number in 1..=plan.days {
    is_big = has_big_day and big_day(plan) == number
    var cameras = List<CameraDay>(), filmed = 0
    for index, camera in plan.cameras {
      held = waiting.count(card => card.camera == index)
      var counts = CameraDay { held, filled: 0, spare: camera.cards - held, short: 0, missed: 0 }
      var left = if is_rest_day(plan, number) {
        0
      } else if is_big {
        megabytes(camera, plan.big_day.ordinary_times, plan.big_day.slow_times)
      } else {
        megabytes(camera, 1, 1)
      }

      while left > 0 {
        size = min(left, camera.card_size * 1000)
        left -= size
        if counts.spare == 0 {
          counts.short += 1
          counts.missed += size
        } else {
          counts.spare -= 1
          counts.filled += 1
          filmed += size
          on_the_trip += size
          seconds = backup_seconds(size, camera, plan.camp)
          waiting.push(Waiting { camera: index, seconds, has_room: drives_hold(plan, on_the_trip) })
        }
      }

      cameras.push(counts)
    }

    night = seconds_of_night(plan, number)
    var worked = 0
    for edit card in waiting {
      if not card.has_room { break }
      used = min(card.seconds, night - worked)
      card.seconds -= used
      worked += used
    }

    waiting.retain(card => card.seconds > 0)
    backlog = waiting.sum(card => card.seconds)
    has_stopped = waiting.first()?.has_room == false
    days.push(ModelDay {
      cameras,
      filmed,
      worked,
      backlog,
      held_overnight: waiting.size,
      has_stopped,
    })
  }

  days
}
