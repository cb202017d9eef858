// All of the crew's cards, and the three things that happen to them: filming, the return to camp
// and the generator's run.
import ./card { Card, CardId }
import ./footage { Haul }
import ./plan { CardCount, Copies }
import ./queue { Load, beyond, footage_in, full_loads, haul_loads, total, worked }

part proofs/kit

// `packed` has the number of cards for each camera. Cards are used, and copied, in the order that
// they joined their lists.
pub type Kit {
  pub readonly packed: List<CardCount>,
  pub readonly ready: List<Card>,
  pub readonly in_cameras: List<Card> = [],
  pub readonly queue: List<Card> = [],
}
  // Each card that was packed is in exactly one place, and there are no others.
  claim every id: CardId {
    times_in(@ready, id) + times_in(@in_cameras, id) + times_in(@queue, id)
      == if is_packed(@packed, id) { 1 } else { 0 }
  }
  claim every camera, count in @packed {
    belonging(@ready, camera) + belonging(@in_cameras, camera) + belonging(@queue, camera) == count
  }
  // A card's state agrees with its place.
  claim every card in @ready { card.state is :ready }
  claim every card in @in_cameras { card.state is :in_camera }
  claim every card in @queue { card.state is :waiting }

pub spec fn times_in(cards: [Card], id: CardId) -> Int { cards.count(card => card.id == id) }

spec fn belonging(cards: [Card], camera: Int) -> Int {
  cards.count(card => card.id.camera == camera)
}

pub spec fn is_packed(packed: [CardCount], id: CardId) -> Bool {
  id.camera < packed.size and 1 <= id.number <= packed[id.camera]
}

// Whether `cards` has each card that was packed just once, and no others.
pub spec fn is_each_once(packed: [CardCount], cards: [Card]) -> Bool {
  every id: CardId {
    times_in(cards, id) == if is_packed(packed, id) { 1 } else { 0 }
  }
}

// Whether every card that has been used is being held to this many copies.
pub spec fn Kit.requires(self, copies: Int) -> Bool {
  all_require(@ready, copies) and all_require(@in_cameras, copies) and all_require(@queue, copies)
}

pub spec fn all_require(cards: [Card], copies: Int) -> Bool {
  every card in cards {
    if card.backup is some(backup) { backup.job.copies == copies }
  }
}

pub fn Kit.new(packed: [CardCount]) -> Kit {
  claim result.packed == packed and result.in_cameras.is_empty() and result.queue.is_empty()
  claim every card in result.ready { card.backup is none }

  var ready = List<Card>()
  for camera, count in packed {
    for number in 1..=count {
      invariant every id: CardId {
        is_earlier = id.camera < camera or (id.camera == camera and id.number < number)
        times_in(ready, id) == if is_packed(packed, id) and is_earlier { 1 } else { 0 }
      }

      invariant every other, packed_for in packed {
        belonging(ready, other)
          == if other < camera { packed_for } else if other == camera { number - 1 } else { 0 }
      }

      ready.push(Card(CardId { camera, number }))
    }
  }

  Kit { packed, ready }
}

pub fn Kit.cards(self) -> List<Card> {
  claim is_each_once(@packed, result)

  @ready + @in_cameras + @queue
}

pub fn Kit.ready_for(self, camera: Size) -> Int { @ready.count(card => card.id.camera == camera) }

// The generator time that it would take to make every card ready.
pub spec fn Kit.backlog(self) -> Int {
  @in_cameras.sum(Card.seconds_left) + @queue.sum(Card.seconds_left)
}

// The cards that aren't ready, in the order that they were filled.
pub spec fn Kit.loads(self) -> [Load] { loads_on(@queue) + loads_on(@in_cameras) }

// A card that isn't ready always has footage and a second to go, so `max` only shows that it fits a
// Load.
spec fn loads_on(cards: [Card]) -> [Load] {
  cards.map(card => Load {
    camera: card.id.camera,
    megabytes: max(1, card.unsafe_megabytes()),
    seconds: max(1, card.seconds_left()),
  })
}

// The footage that has been recorded since the cameras last came back to camp.
pub spec fn Kit.recorded(self) -> Int { @in_cameras.sum(Card.unsafe_megabytes) }

pub fn Kit.seconds_queued(self) -> Int {
  claim if @in_cameras.is_empty() { result == @backlog() }

  @queue.sum(Card.seconds_left)
}

// Records a haul on its camera's ready cards, and returns the megabytes that had no card to go on.
pub fn Kit.film(edit self, day: Int, haul: Haul) -> Int {
  claim 0 <= result <= haul.megabytes()

  // Footage is missed just when the camera has too few cards that are ready.
  claim (result > 0) == (old @ready_for(haul.camera) < haul.cards())
  claim if result == 0 { @backlog() == old @backlog() + haul.seconds() }

  // Whatever isn't missed is on a card, and no other camera's cards are used.
  spec ready = old @ready_for(haul.camera)
  claim result == haul.missed_with(ready)
  claim @recorded() == old @recorded() + haul.megabytes() - result
  claim @backlog() == old @backlog() + haul.seconds_with(ready)
  claim every other: Size {
    other == haul.camera or @ready_for(other) == old @ready_for(other)
  }

  claim if result == 0 { @loads() == old @loads() + haul_loads(haul) }
  claim @queue == old @queue and @packed == old @packed
  claim every copies: Copies {
    if old @requires(copies) and haul.requires(copies) { @requires(copies) }
  }

  for filled in 0..haul.cards() {
    invariant @ready_for(haul.camera) == old @ready_for(haul.camera) - filled
    invariant @backlog() - old @backlog()
      == if filled <= haul.full_cards { filled * haul.full.seconds() } else { haul.seconds() }
    invariant @recorded() - old @recorded()
      == if filled <= haul.full_cards { filled * haul.full.megabytes } else { haul.megabytes() }
    invariant every other: Size {
      other == haul.camera or @ready_for(other) == old @ready_for(other)
    }

    invariant @loads()
      == old @loads()
        + if filled <= haul.full_cards { full_loads(haul, filled) } else { haul_loads(haul) }

    at = @ready.find_where(card => card.id.camera == haul.camera)
      else return haul.megabytes() - filled * haul.full.megabytes
    var card = @ready.remove(at)
    card.record(day, if filled < haul.full_cards { haul.full } else { haul.last })
    @in_cameras.push(card)
  }

  0
}

pub fn Kit.return_to_camp(edit self) {
  claim @in_cameras.is_empty() and @backlog() == old @backlog()
  claim @loads() == old @loads()
  claim @ready == old @ready and @packed == old @packed
  claim every copies: Copies {
    if old @requires(copies) { @requires(copies) }
  }

  while not @in_cameras.is_empty() {
    invariant @backlog() == old @backlog() and @loads() == old @loads()

    var card = @in_cameras.remove(0)
    card.set_aside()
    @queue.push(card)
  }
}

// How many of a night's seconds can be used before the next card is too much for the drives, and
// the room that the cards which are finished by then leave.
pub fn Kit.work_that_fits(self, seconds: Size, room: Size) -> (Size, Size) {
  proved require @in_cameras.is_empty()
  claim result.0 == min(seconds, total(@loads()) - beyond(@loads(), room))
  claim result.1 == room - (footage_in(@loads()) - footage_in(worked(@loads(), result.0)))

  var used: Size = 0, room_left = room
  for at, card in @queue {
    invariant used <= seconds and used == total(@loads()[..at])
    invariant room_left == room - footage_in(@loads()[..at])

    proof queue.beyond_join(@loads()[..at], @loads()[at..], room)
    proof queue.worked_join(@loads()[..at], @loads()[at..], used)
    proof queue.worked_join(@loads()[..at], @loads()[at..], seconds)
    if card.unsafe_megabytes() > room_left { return (used, room_left) }
    if card.seconds_left() > seconds - used { return (seconds, room_left) }
    used += card.seconds_left()
    room_left -= card.unsafe_megabytes()
  }

  (used, room_left)
}

// One copy or check of a card, or as much of it as there was time for. `start` counts from when the
// generator came on.
pub data Pass { start: Size, seconds: Size, during: Card, after: Card }

pub spec fn Pass.is_of_a_card_in(self, packed: [CardCount]) -> Bool {
  is_packed(packed, @during.id) and @after.id == @during.id
}

// Backs up one card at a time, oldest first, until the queue is empty or the generator stops.
pub fn Kit.run_generator(edit self, seconds: Size) -> List<Pass> {
  require @in_cameras.is_empty()

  // Nothing is copied while the generator is off, and none of its time is wasted.
  claim every pass in result { pass.start + pass.seconds <= seconds }
  claim @backlog() == max(0, old @backlog() - seconds)
  claim result.sum(pass => pass.seconds) == old @backlog() - @backlog()

  // Each pass is of one of the crew's cards, and starts when the one before it ends.
  claim every pass in result { pass.is_of_a_card_in(@packed) }
  claim every i in 1..result.size {
    result[i].start == result[i - 1].start + result[i - 1].seconds
  }

  // The oldest card is always the one that's worked on.
  claim @loads() == worked(old @loads(), seconds)
  claim @in_cameras.is_empty() and @packed == old @packed
  claim every copies: Copies {
    if old @requires(copies) { @requires(copies) }
  }

  var passes = List<Pass>(), clock: Size = 0
  while clock < seconds and not @queue.is_empty() {
    invariant @backlog() == old @backlog() - clock and passes.sum(pass => pass.seconds) == clock
    invariant every pass in passes { pass.is_of_a_card_in(@packed) }
    invariant if passes.last() is some(pass) { pass.start + pass.seconds == clock }
    invariant worked(@loads(), seconds - clock) == worked(old @loads(), seconds)

    prove times_in(@queue, @queue[0].id) > 0
    spec before = @loads()
    var card = @queue.remove(0)
    card.start_pass()
    during = copy card
    used = card.work(seconds - clock)
    passes.push(Pass { start: clock, seconds: used, during, after: card })
    clock += used
    if card.state is :ready { @ready.push(card) } else { @queue.insert(0, card) }

    // The time that was used came off the oldest card.
    prove @loads() == worked(before, used)
    proof queue.worked_twice(before, used, seconds - clock)
  }

  passes
}
