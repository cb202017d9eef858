import icons { Icon }
import ../plan { Plan }
import ../remedies { Remedy }
import ../words

// A plan to use in place of the present one, and a sentence that says what changed.
pub data Revision { plan: Plan, message: Text }

pub view RemedyButton(plan: Plan, remedy: Remedy, on.revise: Revision) {
  fn apply(message: Str) {
    on.revise(Revision { plan: remedy.applied_to(plan), message })
  }

  match remedy {
    :run_longer(hours) => {
      time = words.exact_hours(hours)
      <button on.click={apply("The generator now runs for {time}{words.on_a_usual_night(plan)}.")}>
        <Icon name={icons.zap}/>"Run the generator for {time}"
      </button>
    }
    :copy_at_once => {
      <button on.click={apply("The copies are now written at once.")}>
        <Icon name={icons.copy_check}/>"Write the copies at once"
      </button>
    }
    :pack_more(counts) => {
      more = counts.sum() - plan.cameras.sum(camera => camera.cards)
      <button on.click={apply("Added {words.cards(more)}.")}>
        <Icon name={icons.backpack}/>"Pack {more.with_noun("more card", "more cards")}"
      </button>
    }
    :pack_drives(drives) => {
      more = drives - (plan.drives else 0)
      <button on.click={apply("Added {words.drives(more)}.")}>
        <Icon name={icons.hard_drive}/>"Pack {more.with_noun("more drive", "more drives")}"
      </button>
    }
  }
}
