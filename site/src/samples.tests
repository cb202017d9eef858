// A plan with round numbers, so that tests can work its answers out by hand.
import ./examples { Preset, okavango }
import ./plan {
  BigDay, Camera, Camp, Copies, Days, DriveCount, DriveSize, Hours, Hundredths, Percent, Plan,
  Speed, Stretch, max_cameras,
}

// It films 180 GB and 90 GB of slow motion, on cards of 120, 120 and 30 GB. The drive limits it to
// 200 MB/s, so a full card takes 10 minutes to copy and 5 to check, and 30 in all for two copies.
pub const hide_camera = Camera {
  id: 1,
  name: "Hide",
  ordinary_rate: 400,
  ordinary_minutes: 60,
  slow_rate: 1200,
  slow_minutes: 10,
  card_size: 120,
  reader_speed: 500,
  cards: 5,
}

// It films 36 GB on one card. The reader limits it to 100 MB/s, so that takes 6 minutes to copy and
// 1.5 to check, and 15 in all.
pub const drone = Camera {
  id: 2,
  name: "Drone",
  ordinary_rate: 160,
  ordinary_minutes: 30,
  slow_rate: 160,
  slow_minutes: 0,
  card_size: 64,
  reader_speed: 100,
  cards: 3,
}

// A day makes 82.5 minutes of work, and the generator runs for 60.
pub const round_plan = Plan {
  days: 6,
  cameras: [hide_camera, drone],
  camp: Camp {
    generator_hours: 1,
    hours_in_camp: 12,
    copies: 2,
    copies_at_once: false,
    write_speed: 200,
    check_speed: 400,
    drive_size: 1,
    drive_fill: 100,
  },
  big_day: BigDay { day: 2, ordinary_times: 2, slow_times: 3 },
}

// The page's example, but with a long lens that films for 10 h 15 min. A day is 19 h 53 min of
// work.
pub const long_day = Plan {
  ..okavango,
  cameras: [
    Camera { ..Preset.long_lens.camera(1, 15), ordinary_minutes: 600 },
    okavango.cameras[1],
    okavango.cameras[2],
  ],
}

// The example, with enough generator for a usual day's 3 h 41 min of work.
pub const steady_crew = with_camp(okavango, generator_hours: 3.75)

// Changes just the figures that are given, as in `with_camp(okavango, copies: 3)`.
pub fn with_camp(
  plan: Plan,
  generator_hours: Hours? = none,
  hours_in_camp: Hours? = none,
  copies: Copies? = none,
  copies_at_once: Bool? = none,
  write_speed: Speed? = none,
  check_speed: Speed? = none,
  drive_size: DriveSize? = none,
  drive_fill: Percent? = none,
) -> Plan {
  camp = Camp {
    generator_hours: generator_hours else plan.camp.generator_hours,
    hours_in_camp: hours_in_camp else plan.camp.hours_in_camp,
    copies: copies else plan.camp.copies,
    copies_at_once: copies_at_once else plan.camp.copies_at_once,
    write_speed: write_speed else plan.camp.write_speed,
    check_speed: check_speed else plan.camp.check_speed,
    drive_size: drive_size else plan.camp.drive_size,
    drive_fill: drive_fill else plan.camp.drive_fill,
  }

  Plan { ..plan, camp }
}

pub fn with_cards(take plan: Plan, counts: [Int]) -> Plan {
  for camera, count in counts { plan.cameras[camera].cards = count }
  plan
}

// Three drives a copy hold 21.6 TB. Sixteen days fill 21.12, and the next card has 512 GB. The
// cards just cover the five days that are left, at 3, 2 and 1 a day.
pub const full_drives = with_cards(Plan { ..steady_crew, drives: 6 }, [15, 10, 5])

pub fn at_hours(first: Days, last: Days, hours: Hours) -> Stretch {
  Stretch { id: 0, first, last, own_hours: hours }
}

pub fn resting(first: Days, last: Days) -> Stretch {
  Stretch { id: 0, first, last, has_no_filming: true }
}

// Numbers the stretches from 1.
pub fn with_stretches(plan: Plan, stretches: [Stretch]) -> Plan {
  Plan {
    ..plan,
    stretches: List.filled_by(stretches.size, i => Stretch { ..stretches[i], id: i + 1 }),
  }
}

// Stretches that overlap, are cut, run past the trip's end, come after it, and change nothing.
pub const varied_plan = with_stretches(Plan { ..round_plan, days: 10 }, [
  Stretch { ..at_hours(2, 3, 0), name: "Fly camp" },
  Stretch { ..at_hours(5, 6, 20), name: "Lodge" },
  Stretch { ..resting(6, 7), name: "Rest" },
  Stretch { ..resting(10, 14), own_hours: 1.5 },
  at_hours(11, 12, 0),
  Stretch { id: 0, name: "As usual", first: 1, last: 10 },
])

// Generated plans are built from these. They're small, and their times are multiples of a few
// round numbers, so that a card is often finished just as the generator stops. Some rates and
// speeds divide nothing evenly, so that sizes and times have to be rounded.
pub type Few = Int where 0 <= it <= 5

pub data SmallCamera {
  minutes: Few,
  slow_minutes: Few,
  size: Few,
  rate: Few,
  is_slow: Bool,
  cards: Few,
}

pub type OtherCameras = List<SmallCamera> where it.size < max_cameras

pub data SmallStretch { start: Few, is_late: Bool, length: Few, has_no_filming: Bool, hours: Few }

pub type SmallStretches = List<SmallStretch> where it.size <= 4

const own_hours: List<Hours?> = [none, 0, 0.5, 1.37, 4, 20]
const data_rates = [400, 400, 200, 37, 401, 555]
const write_speeds = [200, 200, 100, 33, 333, 900]
const check_speeds = [400, 400, 200, 47, 777, 5000]
const drive_counts: List<DriveCount?> = [none, none, 1, 3, 7, 12]
const night_lengths: List<Hours> = [12, 24, 3, 1.5, 0.83, 0]

pub data SmallPlan {
  first: SmallCamera,
  others: OtherCameras,
  days: Few,
  hours: Few,
  quarters: Few,
  night: Few,
  copies: Copies,
  copies_at_once: Bool,
  write_speed: Few,
  check_speed: Few,
  big_day: Few,
  times: Few,
  slow_times: Few,
  stretches: SmallStretches,
  drives: Few,
}

fn SmallStretch.stretch(self, id: Int) -> Stretch {
  first = @start + if @is_late { 7 } else { 1 }
  Stretch {
    id,
    first,
    last: first + @length,
    has_no_filming: @has_no_filming,
    own_hours: own_hours[@hours],
  }
}

fn SmallCamera.camera(self, id: Int) -> Camera {
  Camera {
    ..hide_camera,
    id,
    ordinary_rate: data_rates[@rate],
    ordinary_minutes: @minutes * 20,
    slow_minutes: @slow_minutes * 3,
    card_size: (@size + 1) * 60,
    reader_speed: if @is_slow { 70 } else { 500 },
    cards: @cards * 2,
  }
}

pub fn SmallPlan.plan(self) -> Plan {
  var cameras: List<Camera> = [@first.camera(1)]
  for index, other in @others { cameras.push(other.camera(index + 2)) }
  Plan {
    days: @days * 2 + 1,
    cameras,
    camp: Camp {
      ..round_plan.camp,
      generator_hours: Hundredths.units(@hours * 100 + @quarters * 25),
      hours_in_camp: night_lengths[@night],
      copies: @copies,
      copies_at_once: @copies_at_once,
      write_speed: write_speeds[@write_speed],
      check_speed: check_speeds[@check_speed],
    },
    big_day: BigDay { day: @big_day + 1, ordinary_times: @times + 1, slow_times: @slow_times + 1 },
    stretches: List.filled_by(@stretches.size, i => @stretches[i].stretch(i + 1)),
    drives: drive_counts[@drives],
  }
}
