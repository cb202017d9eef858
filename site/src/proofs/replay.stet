part of replay

spec fn has_each_by_id(packed: [CardCount], cards: Map<CardId, Card>) -> Bool {
  (every id: CardId { cards.has(id) == is_packed(packed, id) })
    and every id, card in cards { card.id == id }
}

proof fn values_are_each_once(packed: [CardCount], cards: Map<CardId, Card>) {
  require has_each_by_id(packed, cards)
  claim is_each_once(packed, cards.values())
}
