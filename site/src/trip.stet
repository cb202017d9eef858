// The whole trip, played out card by card with the cards and drives that the crew has.
import ./card { CardId }
import ./demand { is_short, lasts, left_over, queue_at_dusk }
import ./footage { DayKind, Haul, are_in_camera_order, footage_on, hauls_on }
import ./kit { Kit, Pass }
import ./plan { Copies, Hours, Plan }
import ./queue { Load, beyond, cards_of, footage_in, loads_of, worked }

part proofs/trip

// Footage that a camera had no card for.
pub data Miss { camera: Size, megabytes: Int }

// One day and the night after it. The kits are as they were before filming, at the end of filming,
// and when the night's work stopped. The rooms are the megabytes on each copy's drives that no
// finished card has taken, before and after that work, or none if the crew hasn't entered its
// drives.
pub data Day {
  number: Int,
  kind: DayKind,
  morning: Kit,
  dusk: Kit,
  passes: List<Pass>,
  after: Kit,
  misses: List<Miss>,
  room_at_dusk: Size?,
  room_after: Size?,
}

fn kind_of_day(plan: Plan, number: Int, big_day: Int?) -> DayKind {
  if not plan.films_on(number) { return :rest }
  if big_day == number { :big } else { :ordinary }
}

// `big_day` is the number of the extraordinary day, if there is one.
pub fn run(plan: Plan, big_day: Int?) -> List<Day> {
  claim never panics
  claim terminates
  claim result.size == plan.days
  claim every i, day in result { day.number == i + 1 and day.follows_the_rules(plan) }
  claim every day in result { day.films_the_plan(plan) }

  // The crew is never promised work for which it has no power, or for which the cards are away.
  claim every day in result { day.keeps_to_its_hours(plan) }

  // A day with no filming uses no card, and every other day films.
  claim every day in result { (day.kind is :rest) == not plan.films_on(day.number) }
  claim every day in result {
    if day.kind is :rest {
      day.dusk == day.morning and day.dusk.in_cameras.is_empty() and day.misses.is_empty()
    }
  }

  // A camera misses footage just when it films more than its ready cards hold.
  claim every day in result { day.misses_just_the_overflow(plan) }

  claim every day in result { day.goes_oldest_first(plan) }

  // The board relies on this.
  claim every day in result { day.keeps_its_cards() }

  // The chosen day is extraordinary if it has filming, and no other is.
  claim every day in result {
    (day.kind is :big) == (big_day == day.number and plan.films_on(day.number))
  }

  // It's the cards that the filming ties up that decide whether footage is missed, and when.
  claim meets_demand(plan, big_day, result)
  claim misses_nothing(result) == lasts(plan, big_day, plan.days)

  // The trip starts with every card ready.
  claim result[0].morning.queue.is_empty()

  // Nothing happens to a card between the generator stopping and the next day's filming.
  claim every i in 1..result.size { result[i].morning == result[i - 1].after }

  // The drives start empty, and each card that's made ready takes its footage's room on them.
  claim result[0].room_at_dusk == plan.drive_room()
  claim every i in 1..result.size { result[i].room_at_dusk == result[i - 1].room_after }
  claim every day in result { day.fills_the_drives() }

  var days = List<Day>(), cards = Kit(plan.cameras.map(camera => camera.cards))
  var room = plan.drive_room()
  for number in 1..=plan.days {
    invariant if days.last() is some(yesterday) {
      cards == yesterday.after and room == yesterday.room_after
    }

    invariant if days.is_empty() {
      cards.queue.is_empty() and room == plan.drive_room()
    } else {
      days[0].morning.queue.is_empty() and days[0].room_at_dusk == plan.drive_room()
    }

    invariant if lasts(plan, big_day, number - 1) {
      is_in_step(plan, big_day, number - 1, cards.loads(), room)
    }

    day = live_through(plan, number, kind_of_day(plan, number, big_day), cards, room)
    proof misses_are_the_overflow(plan, day)
    proof day_meets_demand(plan, big_day, day)
    cards = day.after
    room = day.room_after
    days.push(day)
  }

  days
}

// All the cards are there throughout, each is held to the plan's number of copies, and the backlog
// falls only by the night's working time, which the passes account for.
spec fn Day.follows_the_rules(self, plan: Plan) -> Bool {
  night = @working_time(plan)
  fits(@morning, plan)
    and fits(@dusk, plan)
    and fits(@after, plan)
    and @after.backlog() == max(0, @dusk.backlog() - night)
    and @passes.sum(pass => pass.seconds) == @dusk.backlog() - @after.backlog()
    and every pass in @passes { pass.start + pass.seconds <= night }
}

// All of the night's hours, unless the work first comes to a card that the drives can't hold.
spec fn Day.working_time(self, plan: Plan) -> Int {
  night = plan.night_seconds(@number)
  room = @room_at_dusk else return night
  min(night, queue.total(@dusk.loads()) - beyond(@dusk.loads(), room))
}

spec fn Day.fills_the_drives(self) -> Bool {
  match @room_at_dusk {
    none => @room_after is none
    some(room) => @room_after is some(left)
      and left == room - (footage_in(@dusk.loads()) - footage_in(@after.loads()))
  }
}

// No stretch that gives this night its hours is exceeded, and the usual hours apply if none does.
// Only a stretch's own hours, on a day with no filming, can pass the hours in camp.
spec fn Day.keeps_to_its_hours(self, plan: Plan) -> Bool {
  is_usual = plan.own_hours_on(@number) is none
  (every it in plan.stretches {
    if it.first <= @number <= it.last and it.own_hours is some(hours) { @works_within(hours) }
  })
    and (not is_usual or @works_within(plan.camp.generator_hours))
    and (@works_within(plan.camp.hours_in_camp) or (not is_usual and not plan.films_on(@number)))
}

// The night takes no more than this off the backlog, and no copy or check ends any later.
spec fn Day.works_within(self, hours: Hours) -> Bool {
  limit = hours.units * 60 * 60 / 100
  @dusk.backlog() - @after.backlog() <= limit
    and every pass in @passes { pass.start + pass.seconds <= limit }
}

// The day's cards go behind those that are waiting, and one pass follows another.
spec fn Day.goes_oldest_first(self, plan: Plan) -> Bool {
  @dusk.queue == @morning.queue
    and @after.loads() == worked(@dusk.loads(), @working_time(plan))
    and every i in 1..@passes.size {
      @passes[i].start == @passes[i - 1].start + @passes[i - 1].seconds
    }
}

pub spec fn Day.keeps_its_cards(self) -> Bool {
  @dusk.packed == @morning.packed
    and @after.packed == @morning.packed
    and every pass in @passes { pass.is_of_a_card_in(@morning.packed) }
}

pub spec fn fits(cards: Kit, plan: Plan) -> Bool {
  cards.packed == plan.cameras.map(camera => camera.cards) and cards.requires(plan.camp.copies)
}

// Each camera's filming goes onto the cards that it had ready that morning, and joins the backlog.
// The rest of it is reported as missed, and nothing else is.
spec fn Day.films_the_plan(self, plan: Plan) -> Bool {
  hauls = hauls_on(plan, @kind)
  @morning.in_cameras.is_empty()
    and @misses == misses_with(@morning, hauls)
    and @dusk.backlog() == @morning.backlog() + work_with(@morning, hauls)
    and @megabytes_filmed() + @megabytes_missed() == footage_on(plan, @kind)
}

pub spec fn Day.is_short_for(self, camera: Int) -> Bool {
  any miss in @misses { miss.camera == camera }
}

spec fn Day.misses_just_the_overflow(self, plan: Plan) -> Bool {
  every index, camera in plan.cameras {
    room = @morning.ready_for(index) * camera.card_size * 1000
    @is_short_for(index) == (footage.megabytes_on(plan, @kind, camera) > room)
  }
}

pub spec fn misses_nothing(days: [Day]) -> Bool {
  every day in days { day.misses.is_empty() }
}

// Up to and including the first day that the cards run out, the cameras that miss footage are just
// those that are short. Until then, each night ends with just the plain queue's cards still to do,
// and at full drives just when that does.
pub spec fn meets_demand(plan: Plan, big_day: Int?, days: [Day]) -> Bool {
  every i, day in days { day.number == i + 1 and day.meets_demand(plan, big_day) }
}

pub spec fn Day.meets_demand(self, plan: Plan, big_day: Int?) -> Bool {
  if lasts(plan, big_day, @number - 1) {
    (not @misses.is_empty() or @ends_as_planned(plan, big_day))
      and (every miss in @misses { is_short(plan, big_day, @number, miss.camera) })
      and every camera in 0..plan.cameras.size {
        if is_short(plan, big_day, @number, camera) { @is_short_for(camera) }
      }
  }
}

spec fn Day.ends_as_planned(self, plan: Plan, big_day: Int?) -> Bool {
  @after.loads() == left_over(plan, big_day, @number)
    and (@card_without_room() is not none) == demand.has_stopped(plan, big_day, @number)
}

// If no footage is missed, the day's cards go behind those that are waiting, and are done in turn.
spec fn Day.takes_turns(self, plan: Plan) -> Bool {
  if @misses.is_empty() {
    @dusk.loads() == @morning.loads() + loads_of(hauls_on(plan, @kind))
      and @after.loads() == worked(@dusk.loads(), @working_time(plan))
  }
}

spec fn misses_with(cards: Kit, hauls: [Haul]) -> [Miss] {
  hauls.filter(haul => cards.ready_for(haul.camera) < haul.cards()).map(haul => Miss {
    camera: haul.camera,
    megabytes: haul.missed_with(cards.ready_for(haul.camera)),
  })
}

spec fn work_with(cards: Kit, hauls: [Haul]) -> Int {
  hauls.sum(haul => haul.seconds_with(cards.ready_for(haul.camera)))
}

fn live_through(plan: Plan, number: Int, kind: DayKind, morning: Kit, room: Size?) -> Day {
  proved require morning.in_cameras.is_empty()
  claim result.number == number and result.kind == kind and result.morning == morning
  claim result.room_at_dusk == room and result.fills_the_drives()
  claim result.films_the_plan(plan) and result.after.in_cameras.is_empty()
  claim result.takes_turns(plan) and result.goes_oldest_first(plan) and result.keeps_its_cards()
  claim if kind is :rest { result.dusk == morning and result.misses.is_empty() }
  claim if fits(morning, plan) { result.follows_the_rules(plan) }

  var cards = morning
  misses = film_all(edit cards, number, footage.hauls(plan, kind))
  dusk = copy cards
  cards.return_to_camp()
  var seconds: Size = plan.night_seconds(number), room_after = room
  if room is some(free) { (seconds, room_after) = cards.work_that_fits(seconds, free) }
  passes = cards.run_generator(seconds)
  Day { number, kind, morning, dusk, passes, after: cards, misses, room_at_dusk: room, room_after }
}

fn film_all(edit cards: Kit, day: Int, hauls: [Haul]) -> List<Miss> {
  proved require are_in_camera_order(hauls)
  claim result == misses_with(old cards, hauls)
  claim if hauls.is_empty() { cards == old cards }
  claim cards.backlog() == (old cards).backlog() + work_with(old cards, hauls)
  claim cards.recorded() + result.sum(miss => miss.megabytes)
    == (old cards).recorded() + hauls.sum(Haul.megabytes)

  claim cards.packed == (old cards).packed and cards.queue == (old cards).queue
  claim every copies: Copies {
    if (old cards).requires(copies) and hauls.all(haul => haul.requires(copies)) {
      cards.requires(copies)
    }
  }

  // If nothing is reported as missed, all of the day's work has joined the backlog.
  claim if result.is_empty() { cards.loads() == (old cards).loads() + loads_of(hauls) }
  claim if result.is_empty() {
    cards.backlog() == (old cards).backlog() + hauls.sum(Haul.seconds)
  }

  var misses = List<Miss>()
  for at, haul in hauls {
    invariant every later in hauls[at..] {
      cards.ready_for(later.camera) == (old cards).ready_for(later.camera)
    }

    invariant if misses.is_empty() { cards.loads() == (old cards).loads() + loads_of(hauls[..at]) }
    invariant misses == misses_with(old cards, hauls[..at])
    invariant cards.backlog() == (old cards).backlog() + work_with(old cards, hauls[..at])
    invariant cards.recorded() + misses.sum(miss => miss.megabytes)
      == (old cards).recorded() + hauls[..at].sum(Haul.megabytes)
    invariant if misses.is_empty() {
      cards.backlog() == (old cards).backlog() + hauls[..at].sum(Haul.seconds)
    }

    megabytes = cards.film(day, haul)
    if megabytes > 0 { misses.push(Miss { camera: haul.camera, megabytes }) }
  }

  misses
}

pub fn Day.backlog(self) -> Int {
  claim if @after.in_cameras.is_empty() { result == @after.backlog() }

  @after.seconds_queued()
}

// The card that's next to be backed up, if the drives have no room for it.
pub fn Day.card_without_room(self) -> CardId? {
  next = try @after.queue.first()
  if next.unsafe_megabytes() > try @room_after { next.id } else { none }
}

pub fn Day.seconds_worked(self) -> Int { @passes.sum(pass => pass.seconds) }

pub fn Day.megabytes_missed(self) -> Int { @misses.sum(miss => miss.megabytes) }

pub fn Day.megabytes_filmed(self) -> Int { @dusk.in_cameras.sum(card => card.unsafe_megabytes()) }

// Where one camera's cards are at the end of a day's filming. `short` is how many more it needed.
pub data Tally { held: Int, filled: Int, spare: Int, short: Int }

pub fn Day.tally(self, plan: Plan, camera: Size) -> Tally {
  // Each of the camera's cards is counted once.
  claim if fits(@dusk, plan) {
    result.held + result.filled + result.spare == plan.cameras[camera].cards
  }

  missed = @misses.sum(miss => if miss.camera == camera { miss.megabytes } else { 0 })
  Tally {
    held: @dusk.queue.count(card => card.id.camera == camera),
    filled: @dusk.in_cameras.count(card => card.id.camera == camera),
    spare: @dusk.ready_for(camera),
    short: missed.ceil_div(plan.cameras[camera].card_size * 1000),
  }
}

pub fn megabytes_missed(days: [Day]) -> Int { days.sum(Day.megabytes_missed) }

// The first day, from `number` on, whose night ends with no backlog.
pub fn first_clear_night(days: [Day], number: Int) -> Int? {
  days.first_where(day => day.number >= number and day.backlog() == 0)?.number
}

// The night that the backing up comes to a card that the drives can't hold.
pub fn night_drives_fill(days: [Day]) -> Int? {
  days.first_where(day => day.card_without_room() is not none)?.number
}
