import ./plan { Camera }
import ./samples {
  at_hours, drone, hide_camera, resting, round_plan, steady_crew, with_camp, with_stretches,
}
import ./trip

fn captions(plan: Plan, number: Int) -> List<Text> {
  day = trip.run(plan, none)[number - 1]
  List.filled_by(replay.scene_count(day), step => caption(plan, day, replay.scene_at(day, step)))
}

test "the second day is told from morning to night" {
  expect captions(round_plan, 2) == [
    "Morning. 6 cards ready, and 2 still held.",
    "Out filming. 306 GB goes onto 4 cards.",
    "Back at camp, with 1 h 45 min of copying and checking to do.",
    "Making copy 1 of card A3, filmed on day 1.",
    "Checking copy 1 of card A3, filmed on day 1.",
    "Making copy 2 of card A3, filmed on day 1.",
    "Checking copy 2 of card A3, filmed on day 1. After that it can be reused.",
    "Making copy 1 of card B1, filmed on day 1.",
    "Checking copy 1 of card B1, filmed on day 1.",
    "Making copy 2 of card B1, filmed on day 1.",
    "Checking copy 2 of card B1, filmed on day 1. After that it can be reused.",
    "Making copy 1 of card A4, filmed on day 2.",
    "Checking copy 1 of card A4, filmed on day 2.",
    "Making copy 2 of card A4, filmed on day 2.",
    "Checking copy 2 of card A4, filmed on day 2. After that it can be reused.",
    "Making copy 1 of card A5, filmed on day 2. The generator stops before that's finished.",
    "The generator stops, with 3 cards held and 45 min still to do.",
  ]
}

test "a camera that runs out is named" {
  expect captions(round_plan, 4)[1]
    == "Out filming. 276 GB goes onto 3 cards. There's no card left for Hide, and 30 GB is missed."
}

test "copies that are made at once are told together" {
  told = captions(with_camp(round_plan, copies_at_once: true), 1)
  expect told[3] == "Making 2 copies of card A1, filmed on day 1."
  expect told.last() == "The night's work is done, and every card is ready."
}

test "just the cameras that run out are named, however many they are" {
  empty = ["Drone", "Trap", "Gimbal"]
  var cameras: List<Camera> = [hide_camera]
  for index, name in empty {
    cameras.push(Camera { ..drone, id: index + 2, name, cards: 0 })
  }

  expect captions(Plan { ..round_plan, cameras }, 1)[1]
    == "Out filming. 270 GB goes onto 3 cards. There's no card left for Drone, Trap and Gimbal, and 108 GB is missed."
}

test "a night that's cut short by the hours in camp isn't blamed on the generator" {
  plan = with_camp(round_plan, generator_hours: 5, hours_in_camp: 1)
  expect captions(plan, 2)[15..] == [
    "Making copy 1 of card A5, filmed on day 2. The time in camp ends before that's finished.",
    "The time in camp ends, with 3 cards held and 45 min still to do.",
  ]
  expect captions(with_camp(plan, hours_in_camp: 0), 1).last()
    == "The time in camp ends, with 4 cards held and 1 h 23 min still to do."
}

test "a day with no filming, and a night with no generator, are told as such" {
  expect captions(with_stretches(round_plan, [resting(2, 2), at_hours(2, 2, 0)]), 2) == [
    "Morning. 6 cards ready, and 2 still held.",
    "There's no filming today, so no card is used.",
    "Still in camp, with 23 min of copying and checking to do.",
    "There's no power, with 2 cards held and 23 min still to do.",
  ]
}

test "a stretch's night is ended by its own hours or the hours in camp, and not the usual ones" {
  usual = with_camp(round_plan, generator_hours: 0, hours_in_camp: 1)
  plan = with_stretches(usual, [at_hours(1, 1, 5), at_hours(2, 2, 0.5)])
  expect captions(plan, 1).last()
    == "The time in camp ends, with 2 cards held and 23 min still to do."
  expect captions(plan, 2).last()
    == "The generator stops, with 4 cards held and 1 h 15 min still to do."
}

// The gimbal has used 20 cards by then, so its first of the day is B5.
test "a night that's ended by full drives isn't blamed on the generator" {
  plan = Plan { ..steady_crew, drives: 4 }
  expect captions(plan, 10).last() == "The night's work is done, and every card is ready."
  expect captions(plan, 11).last()
    == "The drives have no room for card B5, with 3 cards held and 59 min still to do."
}
