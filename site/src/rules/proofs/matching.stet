// The lemmas behind the claims on drafting transfers.
part of matching

// One product's transfers have no bearing on another's.
proof fn turns_are_kept(
  level: Level,
  register: Register,
  before: Stock,
  after: Stock,
  drafted: [Transfer],
  more: [Transfer],
  product: ProductId,
) {
  require opens_just(level, more, register, before, after)
  require drafted.all(it => it.product != product) and more.all(it => it.product == product)
  claim every other: ProductId {
    every from: StoreId {
      every to: StoreId {
        if other != product and had_its_turn(level, register, before, drafted, other, from, to) {
          had_its_turn(level, register, after, drafted + more, other, from, to)
        }
      }
    }
  }

  claim every from: StoreId {
    every to: StoreId {
      if had_its_turn(level, register, after, more, product, from, to) {
        had_its_turn(level, register, after, drafted + more, product, from, to)
      }
    }
  }
}

// A sender that's used up sends no more, and a receiver that's served gets no more.
proof fn turns_outlast_a_transfer(
  level: Level,
  register: Register,
  before: Stock,
  after: Stock,
  drafted: [Transfer],
  sent: Transfer,
) {
  require opens_just(level, [sent], register, before, after)
  require can_send(level, register, before, sent.sender(), sent.receiver())
  claim every from: StoreId {
    every to: StoreId {
      if had_its_turn(level, register, before, drafted, sent.product, from, to) {
        had_its_turn(level, register, after, drafted + [sent], sent.product, from, to)
      }
    }
  }
}

proof fn is_not_overfilled(
  level: Level,
  register: Register,
  before: Stock,
  after: Stock,
  drafted: [Transfer],
  receiver: Listing,
) {
  require opens_just(level, drafted, register, before, after)
  require cases_bound_for(receiver, drafted) > 0
  claim takes_all_coming(level, register, after, receiver)
}
