// One day as a series of scenes, each of which has the state of every card.
import ./card { Card, CardId }
import ./kit { Pass, is_each_once, is_packed }
import ./plan { CardCount }
import ./trip { Day }

part proofs/replay

// `pass` holds a position in the day's passes.
pub type Scene = morning | filming | back_at_camp | pass(Size) | night_over

pub const filming_step = 1

pub fn scene_count(day: Day) -> Size { day.passes.size + 4 }

// The position of the scene that shows a pass.
pub fn step_of_pass(index: Size) -> Size { index + 3 }

// A step past the end gives the last scene.
pub fn scene_at(day: Day, step: Size) -> Scene {
  match step {
    0 => :morning
    1 => :filming
    2 => :back_at_camp
    else => if step - 3 < day.passes.size { :pass(step - 3) } else { :night_over }
  }
}

// Every card, in the order of their labels.
pub fn cards_in(day: Day, scene: Scene) -> List<Card> {
  // The board has each card once in every scene. trip.run claims this condition of all its days.
  claim if day.keeps_its_cards() { is_each_once(day.morning.packed, result) }

  cards = match scene {
    :morning => day.morning.cards()
    :filming => day.dusk.cards()
    :back_at_camp => cards_at_camp(day)
    :pass(index) => cards_during(day, index)
    :night_over => day.after.cards()
  }

  cards.sorted_by(card => (card.id.camera, card.id.number))
}

fn cards_at_camp(day: Day) -> List<Card> {
  claim is_each_once(day.dusk.packed, result)

  var kit = day.dusk
  kit.return_to_camp()
  kit.cards()
}

fn cards_during(day: Day, index: Size) -> List<Card> {
  claim if day.keeps_its_cards() { is_each_once(day.morning.packed, result) }

  var cards = Map.of(cards_at_camp(day), card => (card.id, card))
  for pass in day.passes[..index] {
    invariant if day.keeps_its_cards() { has_each_by_id(day.morning.packed, cards) }

    cards[pass.after.id] = pass.after
  }

  under_way = day.passes[index].during
  cards[under_way.id] = under_way
  proof if day.keeps_its_cards() { values_are_each_once(day.morning.packed, cards) }
  cards.values()
}

// Whether the generator stopped before the pass's copy or check was finished.
pub fn was_cut_short(pass: Pass) -> Bool {
  (before, after) = (pass.during.backup, pass.after.backup)
  before?.made == after?.made and before?.checked == after?.checked
}
