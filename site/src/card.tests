const job = Job {
  megabytes: 1000,
  copies: 2,
  is_at_once: false,
  copy_seconds: 10,
  check_seconds: 4,
}

fn full_card(to_do: Job) -> Card {
  var card = Card(CardId { camera: 0, number: 1 })
  card.record(1, to_do)
  card
}

// Gives each pass's state and length, with the copies that were made and checked after it.
fn passes(take card: Card, longest: Size) -> List<Text> {
  var seen = List<Text>()
  while card.state is not :ready {
    card.start_pass()
    state = card.state
    used = card.work(longest)
    backup = card.backup else panic("The card was used.")
    seen.push("{state.name} {used}s {backup.made}/{backup.checked}")
  }

  seen
}

test "a card isn't ready until its last copy has been checked" {
  expect passes(full_card(job), 60)
    == ["copying 10s 1/0", "checking 4s 1/1", "copying 10s 2/1", "checking 4s 2/2"]
}

test "copies that are written at once still have to be checked" {
  expect passes(full_card(Job { ..job, copies: 3, is_at_once: true }), 60)
    == ["copying 10s 3/0", "checking 4s 3/3"]
}

test "a copy that's cut short doesn't count, and goes on from where it stopped" {
  expect passes(full_card(Job { ..job, copies: 1 }), 9)
    == ["copying 9s 0/0", "copying 1s 1/0", "checking 4s 1/1"]
}
