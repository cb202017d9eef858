// A plan with round numbers, so that tests can work its answers out by hand.
import ./plan { BigDay, Camera, Camp, Plan }

// It films 180 GB and 90 GB of slow motion, on cards of 120, 120 and 30 GB. The drive limits it to
// 200 MB/s, so a full card takes 10 minutes to copy and 5 to check, and 30 in all for two copies.
pub const hide_camera = Camera {
  id: 1,
  name: "Hide",
  ordinary_rate: 400,
  ordinary_minutes: 60,
  slow_rate: 1200,
  slow_minutes: 10,
  card_size: 120,
  reader_speed: 500,
  cards: 5,
}

// It films 36 GB on one card. The reader limits it to 100 MB/s, so that takes 6 minutes to copy and
// 1.5 to check, and 15 in all.
pub const drone = Camera {
  id: 2,
  name: "Drone",
  ordinary_rate: 160,
  ordinary_minutes: 30,
  slow_rate: 160,
  slow_minutes: 0,
  card_size: 64,
  reader_speed: 100,
  cards: 3,
}

// A day makes 82.5 minutes of work, and the generator runs for 60.
pub const round_plan = Plan {
  days: 6,
  cameras: [hide_camera, drone],
  camp: Camp {
    generator_hours: 1,
    copies: 2,
    copies_at_once: false,
    write_speed: 200,
    check_speed: 400,
    drive_size: 1,
    drive_fill: 100,
  },
  big_day: BigDay { day: 2, ordinary_times: 2, slow_times: 3 },
}
