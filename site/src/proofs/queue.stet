part of queue

pub proof fn cards_of_haul(haul: Haul, camera: Int) {
  claim cards_of(haul_loads(haul), camera) == if haul.camera == camera { haul.cards() } else { 0 }
}

pub proof fn cards_of_day(hauls: [Haul], camera: Int) {
  require footage.are_in_camera_order(hauls)
  claim every haul in hauls {
    if haul.camera == camera { cards_of(loads_of(hauls), camera) == haul.cards() }
  }

  claim if every haul in hauls { haul.camera != camera } { cards_of(loads_of(hauls), camera) == 0 }

  if hauls.last() is some(last) {
    cards_of_day(hauls[..hauls.size - 1], camera)
    cards_of_haul(last, camera)
  }
}

// It makes no difference where the generator stops and starts.
pub proof fn worked_twice(loads: [Load], first: Int, second: Int) {
  require first >= 0, second >= 0
  claim worked(worked(loads, first), second) == worked(loads, first + second)

  if not loads.is_empty() and loads[0].seconds <= first {
    worked_twice(loads[1..], first - loads[0].seconds, second)
  }
}

pub proof fn tail_worked(loads: [Load], seconds_left: Int, seconds: Int) {
  require 0 <= seconds_left <= total(loads), seconds >= 0
  claim worked(tail(loads, seconds_left), seconds) == tail(loads, max(0, seconds_left - seconds))

  worked_twice(loads, total(loads) - seconds_left, seconds)
}

pub proof fn worked_join(front: [Load], back: [Load], seconds: Int) {
  claim worked(front + back, seconds)
    == worked(front, seconds) + worked(back, seconds - total(front))

  if not front.is_empty() { worked_join(front[1..], back, seconds - front[0].seconds) }
}

pub proof fn tail_join(front: [Load], back: [Load], seconds_left: Int) {
  claim tail(front + back, seconds_left)
    == tail(front, seconds_left - total(back)) + tail(back, seconds_left)

  worked_join(front, back, total(front + back) - seconds_left)
}

pub proof fn held_join(front: [Load], back: [Load], seconds_left: Int, camera: Int) {
  claim held(front + back, seconds_left, camera)
    == held(front, seconds_left - total(back), camera) + held(back, seconds_left, camera)

  tail_join(front, back, seconds_left)
}

pub proof fn held_bounds(loads: [Load], seconds_left: Int, camera: Int) {
  claim 0 <= held(loads, seconds_left, camera) <= cards_of(loads, camera)
  claim if seconds_left <= 0 { held(loads, seconds_left, camera) == 0 }
  claim if seconds_left >= total(loads) {
    held(loads, seconds_left, camera) == cards_of(loads, camera)
  }

  if not loads.is_empty() { held_bounds(loads[1..], seconds_left, camera) }
}

proof fn held_of_one(load: Load, seconds_left: Int) {
  claim held([load], seconds_left, load.camera) == if seconds_left > 0 { 1 } else { 0 }
}

proof fn held_of_full(haul: Haul, count: Int, seconds_left: Int, spare: Int) {
  require count >= 0, spare >= 0
  claim (held(full_loads(haul, count), seconds_left, haul.camera) > spare)
    == (spare < count and seconds_left > spare * haul.full.seconds())

  if count > 0 {
    load = load_of(haul.camera, haul.full)
    earlier = full_loads(haul, count - 1)
    held_join(earlier, [load], seconds_left, haul.camera)
    held_of_one(load, seconds_left)
    if spare > 0 {
      held_of_full(haul, count - 1, seconds_left - load.seconds, spare - 1)
    }
  }
}

// A haul holds more than `spare` cards just while the work that's left is more than they take.
pub proof fn held_of_haul(haul: Haul, seconds_left: Int, spare: Size) {
  require spare < haul.cards()
  claim (held(haul_loads(haul), seconds_left, haul.camera) > spare)
    == (seconds_left > haul.seconds_for_last(spare))

  load = load_of(haul.camera, haul.last)
  earlier = full_loads(haul, haul.full_cards)
  held_join(earlier, [load], seconds_left, haul.camera)
  held_of_one(load, seconds_left)
  if spare > 0 {
    held_of_full(haul, haul.full_cards, seconds_left - load.seconds, spare - 1)
  }
}

pub proof fn loads_of_join(front: [Haul], back: [Haul]) {
  claim loads_of(front + back) == loads_of(front) + loads_of(back)

  if not back.is_empty() { loads_of_join(front, back[..back.size - 1]) }
}

pub proof fn held_of_others(hauls: [Haul], seconds_left: Int, camera: Int) {
  require footage.are_in_camera_order(hauls), every haul in hauls { haul.camera != camera }
  claim held(loads_of(hauls), seconds_left, camera) == 0

  cards_of_day(hauls, camera)
  held_bounds(loads_of(hauls), seconds_left, camera)
}

pub proof fn beyond_join(front: [Load], back: [Load], room: Int) {
  claim beyond(front + back, room) == beyond(front, room) + beyond(back, room - footage_in(front))

  if front.first() is some(first) { beyond_join(front[1..], back, room - first.megabytes) }
}

// None of the work can be done just when the first card doesn't fit.
pub proof fn beyond_from_the_first(loads: [Load], room: Int) {
  claim (0 < beyond(loads, room) == total(loads))
    == (loads.first() is some(first) and first.megabytes > room)
}

// Working on the cards that fit makes no difference to those that don't.
pub proof fn beyond_worked(loads: [Load], room: Int, seconds: Int) {
  require seconds <= total(loads) - beyond(loads, room)

  spec left = worked(loads, seconds)
  claim beyond(left, room - (footage_in(loads) - footage_in(left))) == beyond(loads, room)

  if loads.first() is some(first) and first.seconds <= seconds {
    beyond_worked(loads[1..], room - first.megabytes, seconds - first.seconds)
  }
}

proof fn beyond_of_full(haul: Haul, count: Size, room: Int) {
  claim beyond(full_loads(haul, count), room)
    == (count - min(count, max(room, 0) / haul.full.megabytes)) * haul.full.seconds()

  if count > 0 {
    beyond_of_full(haul, count - 1, room)
    beyond_join(full_loads(haul, count - 1), [load_of(haul.camera, haul.full)], room)
  }
}

pub proof fn beyond_of_haul(haul: Haul, room: Int) {
  claim beyond(haul_loads(haul), room) == haul.seconds_beyond(room)

  beyond_of_full(haul, haul.full_cards, room)
  beyond_join(full_loads(haul, haul.full_cards), [load_of(haul.camera, haul.last)], room)
}

// Any time past the end of the queue goes unused.
pub proof fn worked_to_the_end(loads: [Load], seconds: Int) {
  claim worked(loads, min(seconds, total(loads))) == worked(loads, seconds)
}
