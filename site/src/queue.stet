// The backup queue at its plainest, for claims to compare the code with. None of this ever runs.
import ./footage { Haul }

part proofs/queue

// A card that isn't ready, and the generator time that it still needs.
pub spec data Load { camera: Int, seconds: Int } where seconds > 0

pub spec fn total(loads: [Load]) -> Int {
  claim result >= loads.size

  loads.sum(load => load.seconds)
}

pub spec fn cards_of(loads: [Load], camera: Int) -> Int {
  loads.count(load => load.camera == camera)
}

// What's left once the generator has run for so long. It finishes each card before the next.
pub spec fn worked(loads: [Load], seconds: Int) -> [Load] {
  decreases loads.size
  claim total(result) == max(0, total(loads) - max(0, seconds))

  if seconds <= 0 or loads.is_empty() { return loads }
  first = loads[0]
  if first.seconds <= seconds { return worked(loads[1..], seconds - first.seconds) }
  [Load { camera: first.camera, seconds: first.seconds - seconds }] + loads[1..]
}

// What's left when there's only so much work still to do.
pub spec fn tail(loads: [Load], seconds_left: Int) -> [Load] {
  worked(loads, total(loads) - seconds_left)
}

pub spec fn held(loads: [Load], seconds_left: Int, camera: Int) -> Int {
  cards_of(tail(loads, seconds_left), camera)
}

pub spec fn full_loads(haul: Haul, count: Int) -> [Load] {
  claim result.size == max(count, 0) and total(result) == result.size * haul.full.seconds()
  claim every load in result {
    load == Load { camera: haul.camera, seconds: haul.full.seconds() }
  }

  if count <= 0 { return [] }
  full_loads(haul, count - 1) + [Load { camera: haul.camera, seconds: haul.full.seconds() }]
}

pub spec fn haul_loads(haul: Haul) -> [Load] {
  claim total(result) == haul.seconds()

  full_loads(haul, haul.full_cards) + [Load { camera: haul.camera, seconds: haul.last.seconds() }]
}

pub spec fn loads_of(hauls: [Haul]) -> [Load] {
  claim total(result) == hauls.sum(Haul.seconds)

  last = hauls.last() else return []
  loads_of(hauls[..hauls.size - 1]) + haul_loads(last)
}
