// Starting points. The figures are typical of their kinds, and aren't those of any one product.
import ./plan { BigDay, Camera, Camp, CardSize, DataRate, Minutes, Plan, Speed }

pub table Preset | label: Str | ordinary_rate: DataRate | ordinary_minutes: Minutes
    | slow_rate: DataRate | slow_minutes: Minutes | card_size: CardSize | reader_speed: Speed {
  long_lens  | "Long lens"   | 1600 | 60 | 3200 | 15 | 512  | 800
  gimbal     | "Gimbal"      | 400  | 45 | 800  | 10 | 160  | 250
  drone      | "Drone"       | 200  | 30 | 400  | 0  | 128  | 90
  high_speed | "High-speed"  | 800  | 0  | 9600 | 5  | 1000 | 500
  trap       | "Camera trap" | 100  | 40 | 200  | 0  | 64   | 90
}

pub fn Preset.camera(self, id: Int, cards: plan.CardCount) -> Camera {
  Camera {
    id,
    name: @label,
    ordinary_rate: @ordinary_rate,
    ordinary_minutes: @ordinary_minutes,
    slow_rate: @slow_rate,
    slow_minutes: @slow_minutes,
    card_size: @card_size,
    reader_speed: @reader_speed,
    cards,
  }
}

// The generator is a little too short, so that a first visit has something to put right.
pub const okavango = Plan {
  days: 21,
  cameras: [Preset.long_lens.camera(1, 8), Preset.gimbal.camera(2, 8), Preset.drone.camera(3, 4)],
  camp: Camp {
    generator_hours: 3.25,
    hours_in_camp: 12,
    copies: 2,
    copies_at_once: false,
    write_speed: 400,
    check_speed: 500,
    drive_size: 8,
    drive_fill: 90,
  },
  big_day: BigDay { day: 6, ordinary_times: 2, slow_times: 4 },
}
