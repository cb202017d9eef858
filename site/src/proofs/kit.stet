part of kit

// A camera's cards are all ready, but for those that hold footage which isn't yet backed up.
pub proof fn ready_is_the_rest(kit: Kit, camera: Size) {
  require camera < kit.packed.size
  claim kit.ready_for(camera) == kit.packed[camera] - queue.cards_of(kit.loads(), camera)
}
