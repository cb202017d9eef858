// The backup queue at its plainest, for claims to compare the code with. None of this ever runs.
import ./footage { Haul, Job }

part proofs/queue

// A card that isn't ready, its footage, and the generator time that it still needs.
pub spec data Load { camera: Int, megabytes: Int, seconds: Int } where megabytes > 0, seconds > 0

pub spec fn load_of(camera: Int, job: Job) -> Load {
  Load { camera, megabytes: job.megabytes, seconds: job.seconds() }
}

pub spec fn total(loads: [Load]) -> Int {
  claim result >= loads.size

  loads.sum(load => load.seconds)
}

pub spec fn footage_in(loads: [Load]) -> Int {
  claim result >= loads.size

  loads.sum(load => load.megabytes)
}

// The work on the first card that doesn't fit in `room`, and on all those behind it.
pub spec fn beyond(loads: [Load], room: Int) -> Int {
  decreases loads.size
  claim 0 <= result <= total(loads)
  claim (result == 0) == (footage_in(loads) <= max(room, 0))

  first = loads.first() else return 0
  if first.megabytes > room { total(loads) } else { beyond(loads[1..], room - first.megabytes) }
}

pub spec fn cards_of(loads: [Load], camera: Int) -> Int {
  loads.count(load => load.camera == camera)
}

// What's left once the generator has run for so long. It finishes each card before the next.
pub spec fn worked(loads: [Load], seconds: Int) -> [Load] {
  decreases loads.size
  claim total(result) == max(0, total(loads) - max(0, seconds))

  if seconds <= 0 or loads.is_empty() { return loads }
  first = loads[0]
  if first.seconds <= seconds { return worked(loads[1..], seconds - first.seconds) }
  [Load { ..first, seconds: first.seconds - seconds }] + loads[1..]
}

// What's left when there's only so much work still to do.
pub spec fn tail(loads: [Load], seconds_left: Int) -> [Load] {
  worked(loads, total(loads) - seconds_left)
}

pub spec fn held(loads: [Load], seconds_left: Int, camera: Int) -> Int {
  cards_of(tail(loads, seconds_left), camera)
}

pub spec fn full_loads(haul: Haul, count: Int) -> [Load] {
  claim result.size == max(count, 0) and total(result) == result.size * haul.full.seconds()
  claim footage_in(result) == result.size * haul.full.megabytes
  claim every load in result { load == load_of(haul.camera, haul.full) }

  if count <= 0 { return [] }
  full_loads(haul, count - 1) + [load_of(haul.camera, haul.full)]
}

pub spec fn haul_loads(haul: Haul) -> [Load] {
  claim total(result) == haul.seconds() and footage_in(result) == haul.megabytes()

  full_loads(haul, haul.full_cards) + [load_of(haul.camera, haul.last)]
}

pub spec fn loads_of(hauls: [Haul]) -> [Load] {
  claim total(result) == hauls.sum(Haul.seconds)
  claim footage_in(result) == hauls.sum(Haul.megabytes)

  last = hauls.last() else return []
  loads_of(hauls[..hauls.size - 1]) + haul_loads(last)
}
