// Every card, in the column of its state. A card keeps its place within a column, so a change of
// state slides it straight across.
import ../card { Card, State }
import ../plan { Plan }
import ../words

// Past this many for one camera, the cards are drawn small.
const most_large_cards = 24

pub view Board(plan: Plan, cards: [Card]) {
  <div class="board" class.packed={plan.cameras.any(camera => camera.cards > most_large_cards)}>
    <dl class="states">
      for state in State.all {
        <div><dt>{state.label}</dt><dd>"{cards.count(card => card.state == state)}"</dd></div>
      }
    </dl>
    <div class="lanes">
      for index, camera in plan.cameras {
        if camera.cards == 0 { continue }
        <ul class="camera-{index}" aria-label="Cards for {words.camera_name(plan, index)}">
          for card in cards.filter(it => it.id.camera == index) key card.id.number {
            <Chip card={card}/>
          }
        </ul>
      }
    </div>
  </div>
  <p class="note key">
    "Each dot on a card is one copy:"
    <span><i class="pip"></i>"not made"</span>
    <span><i class="pip made"></i>"made"</span>
    <span><i class="pip checked"></i>"checked"</span>
  </p>
}

// What the cards' tooltips say, for people who have no mouse.
pub view CardList(cards: [Card]) {
  <details class="card-list">
    <summary>"Every card, in words"</summary>
    <ul>
      for card in cards key card.id { <li>{describe(card)}</li> }
    </ul>
  </details>
}

view Chip(card: Card) {
  <li
    class="chip"
    data-state={card.state}
    data-tip={describe(card)}
    aria-label={describe(card)}
    style.--column={Int(card.state)}
  >
    <span class="label">{words.card_label(card.id)}</span>
    <span class="pips">
      if card.backup is some(backup) {
        for nth in 0..backup.job.copies {
          <i class="pip" class.made={nth < backup.made} class.checked={nth < backup.checked}></i>
        }
      }
    </span>
  </li>
}

fn describe(card: Card) -> Text {
  opening = "{words.card_label(card.id)}: {card.state.label}."
  backup = card.backup else return "{opening} Not used yet."
  footage = "{words.size(backup.job.megabytes)} from day {backup.day}"
  "{opening} {footage}, with {backup.made} of {backup.job.copies} copied and {backup.checked} checked."
}
