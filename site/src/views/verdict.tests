import test_tabs { BrowserTab, css }
import ../browsing {
  counts_to_pack, drives_row, enter, fix_buttons, offers, open_plan, show_big_day, tone_of,
}
import ../examples { okavango }
import ../samples {
  at_hours, full_drives, long_day, resting, round_plan, steady_crew, with_camp, with_cards,
  with_stretches,
}

with test_tabs

fn verdict(tab: BrowserTab) -> List<Text> { tab.texts(css(".verdict h2, .reason")) }

const steady_day = "A usual day's 1.32 TB takes 3 h 41 min to copy and check, which leaves 4 min of generator time spare on a usual night."

const not_enough_alone: Text =
  "Packing the missing drives isn't enough alone, since the cards would still run out."

fn drives_warning(tab: BrowserTab) -> List<Text> { tab.texts(css(".verdict .drives p")) }

// Day 16's cards would fit, and are still waiting when the trip ends.
const never_full = with_stretches(Plan { ..full_drives, days: 18 }, [at_hours(16, 18, 0)])

test "running out names the day, the camera and the footage that's lost" {
  tab = open_plan(Plan { ..round_plan, days: 4 })
  expect verdict(tab) == [
    "The cards run out on day 4.",
    "A day's 306 GB takes 1 h 23 min to copy and check, so the backlog grows by 23 min a night. Hide will be short first, and 30 GB goes unfilmed over the trip.",
  ]
}

test "a backlog that grows names its day even when the trip ends first" {
  tab = open_plan(Plan { ..round_plan, days: 3 })
  expect verdict(tab)[0] == "The cards last, but would run out on day 4."
  expect verdict(tab)[1].ends_with("Hide would be short 1 day after the trip ends.")
}

test "a backlog that barely grows has its day named, though that's years away" {
  tab = open_plan(with_cards(with_camp(okavango, generator_hours: 3.67), [11, 8, 4]))
  [headline, reason] = verdict(tab) else panic("It gives one reason.")
  expect headline == "The cards last, but would run out on day 1,256." and tone_of(tab) == "close"
  expect reason.ends_with(
    "the backlog grows by 1 min a night. Long lens would be short 1,235 days after the trip ends."
  )
}

test "the bars compare each camera's work with the generator's time" {
  tab = open_plan(round_plan)
  widths = [".work.camera-0", ".work.camera-1", ".power", ".shortfall"].map(
    bar => tab.attribute(css(".budget {bar}"), "style") else ""
  )
  expect widths == ["width: 81.82%;", "width: 18.18%;", "width: 72.73%;", "width: 27.27%;"]
}

test "running the generator longer clears the backlog, and can be undone" {
  tab = open_plan(round_plan)
  tab.click("Run the generator for 1 h 30 min")
  expect verdict(tab) == [
    "The cards last the whole trip.",
    "A day's 306 GB takes 1 h 23 min to copy and check, which leaves 7 min of generator time spare. Every card is ready again by morning.",
  ]
  expect tab.count(css(".remedies")) == 0
  tab.click("Undo")
  expect verdict(tab)[0] == "The cards run out on day 4."
}

test "writing the copies at once turns its switch on" {
  tab = open_plan(round_plan)
  tab.click("Write the copies at once")
  expect tab.is_checked("Write and check all copies at once")
  expect verdict(tab)[0] == "The cards last the whole trip."
}

// With eight cards the hide can start a day with 135 minutes to do, which day 7 just does.
test "more cards get through the trip, though the backlog still grows" {
  tab = open_plan(round_plan)
  tab.click("Pack 3 more cards")
  expect tab.value("Cards you have, camera A") == "8"
  expect verdict(tab)[0] == "The cards last, but would run out on day 8."
}

test "it warns of cards that go home without their backup, and of the extraordinary day" {
  tab = open_plan(Plan { ..round_plan, days: 3 })
  expect tab.texts(css(".asides li")) == [
    "The trip ends with 4 cards not yet backed up, and 1 h 8 min of work to do.",
    "If day 2 is extraordinary, the cards run out on day 2. See what it does",
  ]
  tab.type("Generator each night", "4")
  tab.type("Cards you have, camera A", "6")
  expect tab.texts(css(".asides li"))
    == ["If day 2 is extraordinary, the cards still last. See what it does"]
  tab.click("See what it does")
  expect tab.is_visible("The cards still last the trip.")
}

test "the verdict's color, and its copy for narrow screens, agree with its words" {
  (days, hours, tone, words) = each(
    ("6", "2", "good", "The cards last the whole trip."),
    ("3", "1", "close", "The cards last, but would run out on day 4."),
    ("6", "1", "bad", "The cards run out on day 4."),
  )
  tab = open_plan(round_plan)
  tab.resize(360, 740)
  tab.type("Days on the trip", days)
  tab.type("Generator each night", hours)
  expect tab.texts(css(".verdict h2, .verdict-bar")) == [words, words]
  expect [".verdict", ".verdict-bar"].all(it => tone_of(tab, it) == tone)
}

// That's 4,968 seconds, for 4,950 of work.
test "less than a minute over isn't called spare time" {
  tab = open_plan(round_plan)
  tab.type("Generator each night", "1.38")
  expect verdict(tab)[1].contains("which uses all of the generator's time.")
}

test "a camera's bar names its own share of the work" {
  tab = open_plan(round_plan)
  expect tab.attribute(css(".budget .camera-1"), "data-tip") == "Drone: 15 min"
}

test "the fixes are offered as a choice only if there are several" {
  tab = open_plan(round_plan)
  expect offers(tab)[0] == "Any one of these fixes it:"
  tab.type("Generator each night", "2")
  tab.type("Cards you have, camera A", "2")
  expect offers(tab) == ["To fix it:", "Pack 1 more card"]
}

test "two cameras with one name are told apart" {
  tab = open_plan(round_plan)
  tab.type("Name of camera B", "Hide")
  expect verdict(tab)[1].contains("Hide (A) will be short first")
}

test "a crew that films for ten hours isn't offered twenty of generator" {
  tab = open_plan(long_day)
  expect verdict(tab)[0] == "The cards run out on day 2."
  expect fix_buttons(tab) == []
  expect counts_to_pack(tab)[0] == "320 cards, 46 drives"
}

test "generator hours past the hours in camp do no work" {
  tab = open_plan(long_day)
  tab.type("Generator each night", "20")
  expect verdict(tab)[0] == "The cards run out on day 2."
  expect verdict(tab)[1].contains("the backlog grows by 7 h 53 min a night")
  expect tab.texts(css(".budget .amount")) == ["19 h 53 min", "12 h"]
  expect counts_to_pack(tab)[0] == "161 cards, 46 drives"
  expect tab.texts(css(".packing tbody td:nth-child(3) b")) == ["134", "18", "9", "46"]
  expect fix_buttons(tab) == ["Write the copies at once", "Pack 134 more cards"]
  expect tab.value("Generator each night") == "20"

  tab.type("In camp each night", "20")
  expect verdict(tab)[0] == "The cards last the whole trip."
  expect counts_to_pack(tab)[0] == "18 cards, 46 drives"
}

test "the generator's fix stops at the hours in camp, and leaves them alone" {
  tab = open_plan(okavango)
  tab.type("In camp each night", "3.5")
  tab.click("Run the generator for 3 h 30 min")
  expect verdict(tab)[0] == "The cards last, but would run out on day 36."
  expect counts_to_pack(tab)[0] == "12 cards, 8 drives"
  expect tab.value("In camp each night") == "3.5"
}

test "the verdict says how many hours it counted, just when the generator has more" {
  tab = open_plan(long_day)
  tab.type("Generator each night", "20")
  expect verdict(tab)[2..] == [
    "Only 12 h of the generator's 20 h is counted, because that's how long the cards are in camp.",
  ]
  tab.type("In camp each night", "19.99")
  expect verdict(tab)[2].starts_with("Only 19.99 h of the generator's 20 h")
  tab.type("In camp each night", "20")
  expect verdict(tab).size == 2
}

// That's 3 h 30 min 36 s.
test "the generator's fix isn't rounded up past the hours in camp" {
  tab = open_plan(okavango)
  tab.type("In camp each night", "3.51")
  tab.click("Run the generator for 3.51 h")
  expect tab.value("Generator each night") == "3.51"
}

test "if the cards run out and no fix will do, the verdict says so" {
  tab = open_plan(long_day)
  expect tab.texts(css(".no-fix")) == [
    "None of the fixes is enough alone: running the generator for all the hours in camp, writing the copies at once, or packing up to 200 cards a camera.",
  ]
  tab.type("Generator each night", "20")
  expect tab.count(css(".no-fix")) == 0
}

// Half an hour frees one of the hide's three cards, so its five just cover a second day.
test "cards that last aren't said to be past fixing" {
  (hours_in_camp, headline) = each(
    ("12", "The cards last the whole trip."),
    ("0.5", "The cards last, but would run out on day 3."),
  )
  tab = open_plan(Plan { ..round_plan, days: 1 })
  tab.type("Generator each night", "2")
  tab.type("In camp each night", hours_in_camp)
  expect verdict(tab)[0] == headline and tab.count(css(".remedies, .no-fix")) == 0
}

test "cards that run out at a fly camp are said to last without it" {
  tab = open_plan(with_stretches(steady_crew, [at_hours(8, 10, 0)]))
  expect verdict(tab) == [
    "The cards run out on day 10.",
    "{steady_day} Long lens will be short first, and 1.31 TB goes unfilmed over the trip.",
    "The cards would last without the stretches of days that differ.",
  ]
  expect counts_to_pack(tab) == ["24 cards, 8 drives", "37 cards, 10 drives"]
  expect fix_buttons(tab) == ["Pack 4 more cards"]
  tab.type("Generator each night", "3.25")
  expect verdict(tab).size == 2 and verdict(tab)[0].starts_with("The cards run out")
}

test "the bars and the hours that are counted are called usual just when there are stretches" {
  tab = open_plan(with_stretches(long_day, [at_hours(8, 10, 0)]))
  expect tab.texts(css(".no-fix"))[0].contains("all the hours in camp on a usual night, writing")
  tab.type("Generator each night", "20")
  expect tab.texts(css(".budget dt, .budget .amount"))
    == ["Copying and checking for a usual day", "19 h 53 min", "Generator on a usual night", "12 h"]
  expect verdict(tab)[2]
    .starts_with("Only 12 h of the generator's 20 h is counted on a usual night,")
  tab.click("Remove stretch 1")
  expect tab.texts(css(".budget dt")) == ["Copying and checking", "Generator"]
}

test "cards that last with a backlog are told its largest, and not that they're ready by morning" {
  tab = open_plan(with_stretches(steady_crew, [at_hours(8, 8, 0)]))
  expect verdict(tab) == [
    "The cards last the whole trip.",
    "{steady_day} The largest backlog is 3 h 41 min, on night 8.",
  ]
  expect tab.texts(css(".asides li"))[0]
    == "The trip ends with 6 cards not yet backed up, and 2 h 45 min of work to do."
  expect counts_to_pack(tab)[0] == "12 cards, 8 drives"
  expect tab.count(css(".remedies, .no-fix")) == 0
  tab.click("No filming, stretch 1")
  expect verdict(tab)[1] == "{steady_day} Every card is ready again by morning."
}

test "the generator's fix makes the cards last through two stretches, and leaves them alone" {
  tab = open_plan(with_stretches(steady_crew, [at_hours(8, 8, 0), at_hours(12, 12, 0)]))
  expect verdict(tab)[0] == "The cards run out on day 13."
  expect fix_buttons(tab)
    == ["Run the generator for 4 h 15 min", "Write the copies at once", "Pack 1 more card"]
  tab.click("Run the generator for 4 h 15 min")
  expect tab.is_visible("The generator now runs for 4 h 15 min on a usual night.")
  expect verdict(tab)[0] == "The cards last the whole trip."
  expect [1, 2].map(n => tab.value("Generator each night, stretch {n}")) == ["0.00", "0.00"]
  tab.click("Undo")
  tab.type("In camp each night", "4.2")
  expect fix_buttons(tab)[0] == "Run the generator for 4 h 12 min"
}

test "rest days get the example through, and the day is named that usual ones would reach" {
  tab = open_plan(with_stretches(okavango, [resting(7, 7), resting(14, 14)]))
  expect verdict(tab) == [
    "The cards last, but would run out on day 30.",
    "A usual day's 1.32 TB takes 3 h 41 min to copy and check, so the backlog grows by 26 min on a usual night. Long lens would be short 9 days after the trip ends, if usual days and nights followed it.",
  ]
  expect tab.texts(css(".totals dd"))[..3]
    == ["12 cards, 8 drives", "25.08 TB of footage", "22 cards, 8 drives"]
  expect tab.texts(css(".totals dt"))[1] == "With an extraordinary day, on any filming day"
}

test "drives that are filled less leave the crew short, and the cards' answers stand" {
  tab = open_plan(Plan { ..okavango, drives: 8 })
  about_cards = verdict(tab)
  expect drives_warning(tab) == [] and about_cards[0] == "The cards run out on day 16."
  tab.type("Fill drives to", "85")
  expect drives_row(tab) == ["8", "2 short 10", "2 short 10"]
  expect drives_warning(tab)
    == ["The crew is 2 drives short of the 10 that an ordinary trip needs."]
  expect verdict(tab) == about_cards + [not_enough_alone]
  expect counts_to_pack(tab) == ["23 cards, 10 drives", "32 cards, 10 drives"]
}

// An ordinary trip needs 8, and one with an extraordinary day needs 10.
test "the verdict counts the drives that an ordinary trip lacks, whether or not the cards last" {
  tab = open_plan(each(okavango, steady_crew))
  for (entry, missing) in [("0", "8 drives"), ("7", "1 drive")] {
    tab.type("Drives you have", entry)
    expect drives_warning(tab)
      == ["The crew is {missing} short of the 8 that an ordinary trip needs."]
  }

  for entry in ["8", "9", ""] {
    tab.type("Drives you have", entry)
    expect drives_warning(tab) == []
  }
}

test "a fix for the cards comes after the drives, and leaves them alone" {
  tab = open_plan(Plan { ..okavango, drives: 8 })
  tab.type("Fill drives to", "85")
  expect fix_buttons(tab) == ["Pack 2 more drives"]
  tab.click("Pack 2 more drives")
  tab.click(
    each("Run the generator for 3 h 45 min", "Write the copies at once", "Pack 3 more cards")
  )
  expect verdict(tab)[0].starts_with("The cards last") and tab.value("Drives you have") == "10"
  expect drives_warning(tab) == []
}

// Three drives a copy hold 21.6 TB. Sixteen days fill 21.12, and the next card has 512 GB.
test "a crew whose drives fill up isn't told that its cards last" {
  tab = open_plan(Plan { ..steady_crew, drives: 6 })
  expect verdict(tab)[0] == "The cards run out on day 19."
  expect verdict(tab)[2..]
    == ["The backing up stops on night 17, with no room on the drives for the next card."]
  expect fix_buttons(tab) == ["Pack 2 more drives"]
  expect counts_to_pack(tab)[0] == "6 cards, 8 drives"
  expect tab.has_text(css(".packing"), "The counts of cards assume that you take enough drives.")

  tab.type("Drives you have", "10")
  [headline, reason] = verdict(tab) else panic("The drives don't fill.")
  expect headline == "The cards last the whole trip."
  expect reason.ends_with("Every card is ready again by morning.")
  expect not tab.has_text(css(".packing"), "assume")
}

// Four drives a copy at 85% hold 27.2 TB, which ends within the last day's second card.
test "cards that outlast the drives aren't said to be ready by morning" {
  tab = open_plan(Plan { ..steady_crew, drives: 8 })
  tab.type("Fill drives to", "85")
  expect verdict(tab)[0] == "The drives fill up on night 21, and the cards would run out on day 24."
  expect verdict(tab)[1].ends_with("spare. Long lens would be short 3 days after the trip ends.")
  expect verdict(tab)[2].starts_with("The backing up stops on night 21,")
  expect tab.texts(css(".asides li"))[0]
    == "The trip ends with 5 cards not yet backed up, and 2 h 24 min of work to do."
}

test "a day after the trip's end says that it would take more drives" {
  plan = Plan { ..round_plan, days: 3, drives: 2 }
  expect verdict(open_plan(plan))[1]
    .ends_with("1 day after the trip ends, if there were drives to go on with.")
  expect verdict(open_plan(with_stretches(plan, [resting(9, 9)])))[1]
    .ends_with(", if usual days and nights followed it and there were drives to go on with.")
}

test "cards that outlast the drives get a red headline, with the night and the day" {
  tab = open_plan(full_drives)
  tab.resize(360, 740)
  words = "The drives fill up on night 17, and the cards would run out on day 22."
  expect tab.texts(css(".verdict h2, .verdict-bar")) == [words, words]
  expect tone_of(tab) == "bad" and tone_of(tab, ".verdict-bar") == "bad"
}

test "that headline's bar isn't covered by a refusal on a phone" {
  tab = open_plan(full_drives)
  tab.resize(each(320, 390), 740)
  enter(tab, "Drives you have", "1000")
  expect not tab.bounding_box(css(".verdict-bar")).overlaps(tab.bounding_box(css(".refusal")))
}

// The long lens has 15 cards held, and 15 for five more days. The others have enough for six.
test "the day after full drives counts on no more backing up" {
  (plan, night, day, margin) = each(
    (with_cards(Plan { ..okavango, drives: 6 }, [30, 22, 11]), 19, 27, "6 days"),
    (with_cards(full_drives, [30, 22, 11]), 17, 27, "6 days"),
    (Plan { ..steady_crew, days: 18, drives: 6 }, 17, 19, "1 day"),
  )
  [headline, reason, ..] = verdict(open_plan(plan)) else panic("It gives a reason.")
  expect headline
    == "The drives fill up on night {night}, and the cards would run out on day {day}."
  expect reason.ends_with(". Long lens would be short {margin} after the trip ends.")
}

test "full drives after a rest day name every camera that would be short, if usual days followed" {
  [headline, reason, ..] = verdict(open_plan(with_stretches(full_drives, [resting(7, 7)])))
    else panic("It gives a reason.")
  expect headline == "The drives fill up on night 18, and the cards would run out on day 23."
  expect reason.ends_with(
    ". Long lens, Gimbal and Drone would be short 2 days after the trip ends, if usual days and nights followed it."
  )
}

test "a crew that's short of drives isn't shown green, even if it never fills them" {
  tab = open_plan(never_full)
  expect verdict(tab)[0] == "The cards last the whole trip." and tone_of(tab) == "close"
  expect tone_of(tab, ".verdict-bar") == "close"
  tab.type("Drives you have", "8")
  expect verdict(tab)[0] == "The cards last the whole trip." and tone_of(tab) == "good"
}

test "drives that are enough for the trip still aren't counted against the days after it" {
  tab = open_plan(Plan { ..okavango, drives: 8 })
  tab.type("Generator each night", "3.5")
  expect verdict(tab)[0] == "The cards last, but would run out on day 36."
  expect verdict(tab)[1].ends_with(", if there were drives to go on with.")
  expect drives_warning(tab) == []
}

test "the drives that the crew lacks are the only fix, and can be undone" {
  tab = open_plan(full_drives)
  expect offers(tab) == ["To fix it:", "Pack 2 more drives"]
  tab.click("Pack 2 more drives")
  expect tab.value("Drives you have") == "8" and tab.is_visible("Added 2 drives.")
  expect verdict(tab)[0] == "The cards last the whole trip." and tone_of(tab) == "good"
  expect verdict(tab)[1].ends_with("Every card is ready again by morning.")
  tab.click("Undo")
  expect tab.value("Drives you have") == "6"
}

test "the drives are called a fix whenever the cards would last with them" {
  tab = open_plan(
    each(Plan { ..full_drives, camp: okavango.camp }, Plan { ..steady_crew, drives: 6 }, never_full)
  )
  expect offers(tab) == ["To fix it:", "Pack 2 more drives"] and tab.count(css(".no-fix")) == 0
}

test "drives that aren't enough alone are said not to be, and the other fixes follow them" {
  (drives, button) = each((6, "Pack 2 more drives"), (7, "Pack 1 more drive"))
  tab = open_plan(Plan { ..okavango, drives })
  expect verdict(tab)[0] == "The cards run out on day 16."
  expect offers(tab) == ["To start with:", button]
  expect tab.texts(css(".no-fix")) == [not_enough_alone]
  tab.click(button)
  expect verdict(tab)[0] == "The cards run out on day 16." and tab.count(css(".no-fix")) == 0
  expect offers(tab) == [
    "Any one of these fixes it:",
    "Run the generator for 3 h 45 min",
    "Write the copies at once",
    "Pack 3 more cards",
  ]
}

test "a crew that's short of drives and runs out at a fly camp is told of both" {
  crew = with_cards(Plan { ..steady_crew, days: 17, drives: 6 }, [9, 8, 4])
  tab = open_plan(with_stretches(crew, [at_hours(8, 10, 0)]))
  expect verdict(tab)[0] == "The cards run out on day 11."
  expect verdict(tab)[2..]
    == ["The cards would last without the stretches of days that differ.", not_enough_alone]
  expect offers(tab) == ["To start with:", "Pack 2 more drives"]
  expect not tab.has_text(css(".verdict"), "backing up stops")
}

test "the most drives that can be entered are offered, and no more" {
  tab = open_plan(
    with_camp(
      Plan { ..okavango, days: 34, drives: 0 },
      generator_hours: 6,
      copies: 3,
      drive_size: 0.15,
    )
  )
  show_big_day(tab)
  expect offers(tab) == ["To fix it:", "Pack 999 more drives"]
  expect drives_row(tab)[2] == "1,047 short 1,047" and tab.count(css(".big-day .row")) == 0
  tab.click("Pack 999 more drives")
  expect verdict(tab)[0] == "The cards last the whole trip."
  expect drives_row(tab)[2] == "48 short 1,047" and tab.count(css(".big-day .row")) == 0

  tab.type("Days on the trip", "35")
  tab.type("Drives you have", "0")
  expect drives_warning(tab)
    == ["The crew is 1,029 drives short of the 1,029 that an ordinary trip needs."]
  expect tab.count(css(".remedies, .no-fix, .big-day .row")) == 0
}

// More cards would last the trip, so it can't be said that no fix is enough.
test "nothing is offered to a crew that needs more drives than can be entered" {
  tab = open_plan(with_camp(Plan { ..okavango, drives: 8 }, copies: 4, drive_size: 0.1))
  expect drives_warning(tab)
    == ["The crew is 1,224 drives short of the 1,232 that an ordinary trip needs."]
  expect tab.count(css(".remedies, .no-fix")) == 0
}
