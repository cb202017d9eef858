import ./card { State }
import ./samples { SmallPlan }
import ./trip

// The moves that a card can make between one scene and the next. It may pass through `waiting`
// unseen, when its next pass begins at once.
table may_move(from: State, to: State) -> Bool {
  :ready     | :ready or :in_camera              => true
  :in_camera | :waiting                          => true
  :waiting   | :waiting or :copying or :checking => true
  :copying   | :waiting or :checking             => true
  :checking  | :waiting or :copying or :ready    => true
  _          | _                                 => false
}

test "every scene has each card once, and none skips its backup" (small: SmallPlan) {
  plan = small.plan()
  days = trip.run(plan, plan.big_day_number())
  var before = cards_in(days[0], :morning)
  expect before.size == plan.cameras.sum(camera => camera.cards)
  for day in days {
    for step in 0..scene_count(day) {
      now = cards_in(day, scene_at(day, step))
      expect now.map(card => card.id) == before.map(card => card.id)
      expect now.count(card => card.state is :copying | :checking) <= 1
      for index, card in now {
        expect may_move(before[index].state, card.state)
        if card.state is :ready and card.backup is some(backup) {
          expect backup.checked == plan.camp.copies
        }
      }

      before = now
    }
  }
}
