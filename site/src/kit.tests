import ./footage
import ./samples { round_plan }

// Films an ordinary day of the round plan, and returns what each camera missed.
fn film_a_day(edit kit: Kit, day: Int) -> List<Int> {
  var missed = List<Int>()
  for haul in footage.hauls(round_plan, :ordinary) { missed.push(kit.film(day, haul)) }
  kit.return_to_camp()
  missed
}

fn names(cards: [Card]) -> Text { cards.map(it => "{it.id.camera}.{it.id.number}").join(" ") }

test "an hour clears two full cards, and the rest wait" {
  var kit = Kit([5, 3])
  expect film_a_day(edit kit, 1) == [0, 0]
  passes = kit.run_generator(3600)
  expect passes.map(pass => pass.start / 60) == [0, 10, 15, 25, 30, 40, 45, 55]
  expect names(kit.ready) == "0.4 0.5 1.2 1.3 0.1 0.2"
  expect names(kit.queue) == "0.3 1.1"
  expect kit.seconds_queued() == 1350
}

test "a card that's one second short of checked can't be filmed on" {
  var kit = Kit([3, 1])
  _ = film_a_day(edit kit, 1)
  _ = kit.run_generator(4949)
  expect film_a_day(edit kit, 2) == [0, 36_000]
}

test "a card that's checked as the generator stops can be" {
  var kit = Kit([3, 1])
  _ = film_a_day(edit kit, 1)
  _ = kit.run_generator(4950)
  expect film_a_day(edit kit, 2) == [0, 0]
}

test "a camera can't borrow another's cards" {
  var kit = Kit([1, 9])
  expect film_a_day(edit kit, 1) == [150_000, 0]
}

test "yesterday's cards are copied before today's" {
  var kit = Kit([6, 2])
  _ = film_a_day(edit kit, 1)
  expect kit.run_generator(0).is_empty()
  _ = film_a_day(edit kit, 2)
  _ = kit.run_generator(4950)
  expect names(kit.queue) == "0.4 0.5 0.6 1.2"
}
