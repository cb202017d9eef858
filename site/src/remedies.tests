import ./examples { okavango }
import ./forecast { Forecast }
import ./model
import ./plan { Camera, Stretch }
import ./samples {
  SmallPlan, at_hours, drone, hide_camera, round_plan, steady_crew, with_camp, with_cards,
  with_stretches,
}

fn offered(plan: Plan) -> List<Remedy> { Forecast(plan).offer.remedies() }

fn pack_cards(take cards: List<CardCount>) -> Remedy { :pack_more(cards, none) }

fn pack_drives(drives: DriveCount) -> Remedy { :pack_more(none, drives) }

// The model's crew has cards and hours to spare, so that only the drives can hold a card back.
fn all_fits_in_the_model(plan: Plan) -> Bool {
  cameras = plan.cameras.map(camera => Camera { ..camera, cards: 200, reader_speed: 20_000 })
  stretches = plan.stretches.map(stretch => Stretch { ..stretch, own_hours: none })
  unhurried = with_camp(
    Plan { ..plan, cameras, stretches },
    generator_hours: 24,
    hours_in_camp: 24,
    write_speed: 20_000,
    check_speed: 20_000,
  )
  model.play(unhurried, false).all(day => not day.has_stopped)
}

fn lasts_in_the_model(plan: Plan) -> Bool {
  model.play(plan, false).all(day => day.cameras.all(camera => camera.missed == 0))
}

test "a growing backlog can be met with more hours, faster copying or more cards" {
  expect offered(round_plan) == [:run_longer(1.5), :copy_at_once, pack_cards([8, 3])]
}

test "more hours aren't offered to a camera that can't get through one day" {
  plan = Plan { ..round_plan, days: 1, cameras: [Camera { ..hide_camera, cards: 2 }] }
  expect offered(plan) == [pack_cards([3])]
}

test "a plan that keeps up needs nothing" {
  plan = with_camp(round_plan, generator_hours: 2)
  expect offered(plan).is_empty()
}

test "a hopeless plan gets no false hope" {
  plan = with_camp(Plan { ..round_plan, days: 120 }, write_speed: 1)
  expect offered(plan).is_empty()
}

// The hide would need 11 cards and the drone 5, and the drone's 9 are left alone.
test "the cards for an extraordinary day are added to those that the crew has" {
  plan = Plan { ..round_plan, cameras: [hide_camera, Camera { ..drone, cards: 9 }] }
  expect for_any_big_day(plan, packing.for_any_big_day(plan)) == pack_cards([11, 9])
}

test "no cards are offered for an extraordinary day if a plan couldn't hold enough" {
  plan = Plan { ..round_plan, cameras: [Camera { ..hide_camera, card_size: 1 }, drone] }
  expect for_any_big_day(plan, packing.for_any_big_day(plan)) is none
}

// With drives of 0.1 TB, 83 days need over a thousand.
test "neither cards nor drives are offered for it if either count can't be entered" {
  plan = each(
    Plan { ..round_plan, cameras: [Camera { ..hide_camera, card_size: 1 }, drone] },
    with_camp(Plan { ..steady_crew, days: 83 }, drive_size: 0.1),
  )
  expect for_any_big_day(Plan { ..plan, drives: 0 }, packing.for_any_big_day(plan)) is none
}

test "with enough drives, more cards are offered just when they run out" (small: SmallPlan) {
  plan = small.plan()
  runs_out = outlook.first_shortage(trip.run(plan, none)) is not none
  expect offered(plan).any(remedy => remedy is :pack_more(some(_), none))
    == (runs_out and all_fits_in_the_model(plan))
}

// A day's work is 24 h 43 min, and the hide would need 245 cards. Its 150 cover the 43 minutes that
// a whole day and night leave, or the 4 h 21 min that eight hours leave with the copies at once.
test "a change that only slows the backlog is offered, if it gets the cards through the trip" {
  cameras: List<Camera> = [Camera { ..hide_camera, cards: 150 }, Camera { ..drone, cards: 100 }]
  plan = with_camp(
    Plan { ..round_plan, days: 120, cameras },
    generator_hours: 8,
    hours_in_camp: 24,
    write_speed: 7,
  )
  expect packing.for_ordinary_trip(plan).cards[0] == 245
  expect offered(plan) == [:run_longer(24), :copy_at_once]
}

// Half an hour is too short even with the copies at once, which take 41 minutes.
test "cards that last are offered only what stops the backlog from growing" {
  plan = Plan { ..round_plan, days: 1 }
  expect offered(plan) == [:run_longer(1.5), :copy_at_once]
  expect offered(with_camp(plan, generator_hours: 0.5)) == [:run_longer(1.5)]
}

test "the generator is offered for the hours in camp if they're fewer, but only if they'll do" {
  others: List<Remedy> = [:copy_at_once, pack_cards([11, 8, 4])]
  expect offered(with_camp(okavango, hours_in_camp: 12)) == [Remedy.run_longer(3.75)] + others
  expect offered(with_camp(okavango, hours_in_camp: 3.5)) == [Remedy.run_longer(3.5)] + others
  expect offered(with_camp(okavango, hours_in_camp: 3.3)) == others
  all_night = Remedy.run_longer(3.3).applied_to(with_camp(okavango, hours_in_camp: 3.3))
  expect outlook.first_shortage(trip.run(all_night, none))?.day == 18
}

test "no usual hours help a crew that runs out at a fly camp" {
  expect offered(with_stretches(steady_crew, [at_hours(8, 10, 0)])) == [pack_cards([12, 8, 4])]
}

test "the generator's fix goes past keeping up, to clear what one stretch leaves before the next" {
  plan = with_stretches(steady_crew, [at_hours(8, 8, 0), at_hours(12, 12, 0)])
  others: List<Remedy> = [:copy_at_once, pack_cards([9, 8, 4])]
  (hours_in_camp, longer): (Hours, List<Remedy>) =
    each((12, [:run_longer(4.25)]), (4.25, [:run_longer(4.25)]), (4.2, [:run_longer(4.2)]), (4, []))
  expect offered(with_camp(plan, hours_in_camp: hours_in_camp)) == longer + others
}

test "only more drives can make up for drives that are full" {
  expect offered(Plan { ..each(okavango, steady_crew), drives: 4 }) == [pack_drives(8)]
}

// Each day's 1,320 GB fills 12 drives of 110 GB.
test "the drives are offered up to the most that can be entered" {
  plan = with_camp(
    Plan { ..okavango, days: 83, drives: 0 },
    copies: 1,
    drive_size: 0.11,
    drive_fill: 100,
  )
  expect offered(plan) == [pack_drives(996)]
  expect offered(Plan { ..plan, days: 84 }).is_empty()
}

test "whatever is offered leaves room on the drives for all of the footage" (small: SmallPlan) {
  plan = small.plan()
  expect offered(plan).all(remedy => all_fits_in_the_model(remedy.applied_to(plan)))
  expect offered(plan).any(remedy => remedy is :pack_more(none, some(_)))
    == not all_fits_in_the_model(plan)
}

// The crew has just the cards for `enough` hours, so that the search often has some way to go.
test "the generator's fix is the first that keeps up and lasts in the plain model" (
  small: SmallPlan,
  enough: Hours,
) {
  cards = packing.cards_needed(with_camp(small.plan(), generator_hours: enough), none)
  plan = with_cards(small.plan(), cards)
  if lasts_in_the_model(plan) { return }
  (in_camp, work) = (plan.camp.hours_in_camp, footage.seconds_of_work(plan, :ordinary))
  quarters = List<Hours>.filled_by(97, count => Hundredths.units(count * 25))
  choices = quarters.filter(hours => hours.units * 36 >= work and hours <= in_camp) + [in_camp]
  expected =
    choices.first_where(hours => lasts_in_the_model(with_camp(plan, generator_hours: hours)))
  expect offered(plan).first_where(remedy => remedy is :run_longer(_))
    == if all_fits_in_the_model(plan) {
      expected.map(hours => Remedy.run_longer(hours))
    } else {
      none
    }
}
