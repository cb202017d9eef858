// The sentence that goes with each scene of a day.
import ./card { Backup }
import ./kit { Pass }
import ./phrases
import ./plan { Camp, Plan }
import ./replay { Scene }
import ./trip { Day }
import ./words

pub fn caption(plan: Plan, day: Day, scene: Scene) -> Text {
  match scene {
    :morning => "Morning. {words.cards(day.morning.ready.size)} ready, and {day.morning.queue.size} still held."
    :filming => filming(plan, day)
    :back_at_camp => {
      work = day.seconds_worked() + day.backlog()
      place = if day.kind is :rest { "Still in camp" } else { "Back at camp" }
      "{place}, with {words.duration(work)} of copying and checking to do."
    }
    :pass(index) => pass(plan.camp_on(day.number), day.passes[index])
    :night_over => night_over(plan.camp_on(day.number), day)
  }
}

fn filming(plan: Plan, day: Day) -> Text {
  if day.kind is :rest { return "There's no filming today, so no card is used." }
  used = words.cards(day.dusk.in_cameras.size)
  filmed = "Out filming. {words.size(day.megabytes_filmed())} goes onto {used}."
  if day.misses.is_empty() { return filmed }
  names = words.camera_names(plan, day.misses.map(miss => miss.camera))
  "{filmed} There's no card left for {names}, and {words.size(day.megabytes_missed())} is missed."
}

fn pass(camp: Camp, it: Pass) -> Text {
  backup = it.during.backup else panic("Only a card with footage has a pass.")
  verb = if it.during.state is :checking { "Checking" } else { "Making" }
  card = "{words.card_label(it.during.id)}, filmed on day {backup.day}"
  doing = "{verb} {copies(backup)} of card {card}"
  if replay.was_cut_short(it) {
    return "{doing}. The {phrases.night_end(camp)} before that's finished."
  }

  if it.after.state is :ready { "{doing}. After that it can be reused." } else { "{doing}." }
}

fn copies(backup: Backup) -> Text {
  if backup.job.copies == 1 { return "the copy" }
  if backup.job.is_at_once { "{backup.job.copies} copies" } else { "copy {backup.checked + 1}" }
}

fn night_over(camp: Camp, day: Day) -> Text {
  if day.backlog() == 0 { return "The night's work is done, and every card is ready." }
  opening = if day.card_without_room() is some(id) {
    "The drives have no room for card {words.card_label(id)}"
  } else if camp.generator_hours == 0 {
    "There's no power"
  } else {
    "The {phrases.night_end(camp)}"
  }

  "{opening}, with {words.cards(day.after.queue.size)} held and {words.duration(day.backlog())} still to do."
}
