// The backup queue at its plainest, for claims to compare the code with. None of this ever runs.
import ./footage { Haul }

// A card that isn't ready, and the generator time that it still needs.
pub spec data Load { camera: Int, seconds: Int } where seconds > 0

pub spec fn total(loads: [Load]) -> Int { loads.sum(load => load.seconds) }

pub spec fn cards_of(loads: [Load], camera: Int) -> Int {
  loads.count(load => load.camera == camera)
}

// What's left once the generator has run for so long. It finishes each card before the next.
pub spec fn worked(loads: [Load], seconds: Int) -> [Load] {
  decreases loads.size

  if seconds <= 0 or loads.is_empty() { return loads }
  first = loads[0]
  if first.seconds <= seconds { return worked(loads[1..], seconds - first.seconds) }
  [Load { camera: first.camera, seconds: first.seconds - seconds }] + loads[1..]
}

pub spec fn full_loads(haul: Haul, count: Int) -> [Load] {
  claim result.size == max(count, 0) and total(result) == result.size * haul.full.seconds()
  claim every load in result {
    load == Load { camera: haul.camera, seconds: haul.full.seconds() }
  }

  if count <= 0 { return [] }
  full_loads(haul, count - 1) + [Load { camera: haul.camera, seconds: haul.full.seconds() }]
}

pub spec fn haul_loads(haul: Haul) -> [Load] {
  full_loads(haul, haul.full_cards) + [Load { camera: haul.camera, seconds: haul.last.seconds() }]
}

pub spec fn loads_of(hauls: [Haul]) -> [Load] {
  last = hauls.last() else return []
  loads_of(hauls[..hauls.size - 1]) + haul_loads(last)
}

pub proof fn cards_of_haul(haul: Haul, camera: Int) {
  claim cards_of(haul_loads(haul), camera) == if haul.camera == camera { haul.cards() } else { 0 }
}

pub proof fn cards_of_day(hauls: [Haul], camera: Int) {
  require footage.are_in_camera_order(hauls)
  claim every haul in hauls {
    if haul.camera == camera { cards_of(loads_of(hauls), camera) == haul.cards() }
  }

  claim if every haul in hauls { haul.camera != camera } { cards_of(loads_of(hauls), camera) == 0 }

  if hauls.last() is some(last) {
    cards_of_day(hauls[..hauls.size - 1], camera)
    cards_of_haul(last, camera)
  }
}
