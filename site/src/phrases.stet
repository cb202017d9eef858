// The sentences, and parts of sentences, that more than one section of the page uses.
import ./plan { Camp, Hours, Plan }
import ./trip { Day }
import ./words

pub const no_big_day = "No day has filming, so there's no day to be extraordinary."

pub fn full_drives_sentence(days: [Day]) -> Text? {
  night = try trip.night_drives_fill(days)
  "The backing up stops on night {night}, with no room on the drives for the next card."
}

// The same news as the end of a sentence on whether the cards last, or "" if the drives don't fill.
pub fn full_drives_clause(days: [Day]) -> Text {
  night = trip.night_drives_fill(days) else return ""
  link = if trip.megabytes_missed(days) == 0 { "but" } else { "and" }
  ", {link} the backing up stops on night {night}"
}

// With stretches, what's said of the usual hours isn't true of every night.
pub fn on_a_usual_night(plan: Plan) -> Str {
  if plan.stretches.is_empty() { "" } else { " on a usual night" }
}

// What to call a day on which the extraordinary one could fall.
pub fn filming_day(plan: Plan) -> Str {
  if plan.filming_days() == plan.days { "day" } else { "filming day" }
}

// What brings a night's work to an end. It follows "the".
pub fn night_end(camp: Camp) -> Str {
  if camp.generator_outlasts_night() { "time in camp ends" } else { "generator stops" }
}

// What a day's stretches come to, with the hours that are counted.
pub fn difference(plan: Plan, day: Int) -> Text {
  var parts = List<Text>()
  if not plan.films_on(day) { parts.push("no filming") }
  if plan.own_hours_on(day) is some(hours) {
    parts.push(generator(hours, limit: plan.camp_on(day).hours_in_camp))
  }

  parts.join(", ")
}

pub fn generator(hours: Hours, limit: Hours = 24) -> Text {
  if hours == 0 { "no generator" } else { "{words.exact_hours(min(hours, limit))} of generator" }
}
