import icons { Icon }
import ../phrases
import ../plan { Plan }
import ../remedies { Remedy }
import ../words
import ./undo { Revision }

pub view RemedyButton(plan: Plan, remedy: Remedy, on.revise: Revision) {
  fn apply(message: Str) {
    on.revise(Revision { plan: remedy.applied_to(plan), message })
  }

  match remedy {
    :run_longer(hours) => {
      time = words.exact_hours(hours)
      <button
        on.click={apply("The generator now runs for {time}{phrases.on_a_usual_night(plan)}.")}
      >
        <Icon name={icons.zap}/>"Run the generator for {time}"
      </button>
    }
    :copy_at_once => {
      <button on.click={apply("The copies are now written at once.")}>
        <Icon name={icons.copy_check}/>"Write the copies at once"
      </button>
    }
    :pack_more(_, _) => {
      <button on.click={apply("Added {additions(plan, remedy, "")}.")}>
        <Icon name={icons.backpack}/>"Pack {additions(plan, remedy, "more ")}"
      </button>
    }
  }
}

// The cards and drives that a remedy adds, with `prefix` before each noun.
fn additions(plan: Plan, remedy: Remedy, prefix: Str) -> Text {
  packed = remedy.applied_to(copy plan)
  cards = packed.cameras.sum(camera => camera.cards) - plan.cameras.sum(camera => camera.cards)
  drives = (packed.drives else 0) - (plan.drives else 0)
  var parts = List<Text>()
  if cards > 0 { parts.push(cards.with_noun("{prefix}card", "{prefix}cards")) }
  if drives > 0 {
    parts.push(drives.with_noun("{prefix}drive", "{prefix}drives"))
  }

  parts.join(" and ")
}
