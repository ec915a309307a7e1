// Why a pick stands, however the close calls fall.
part of picks

// A rower can't be both faster and slower than a rival, and is neither against themselves.
proof fn never_in_and_out(sure: Certainty, seats: Int, candidates: [Text], rower: Str) {
  require candidates.has(rower)
  claim not (is_in(sure, seats, candidates, rower) and is_out(sure, seats, candidates, rower))

  prove every rival in candidates {
    not (sure.is_clearly_faster(rower, rival) and sure.is_clearly_faster(rival, rower))
  }
}

// Those whom a rower clearly beats come after them, and those who clearly beat them come before.
proof fn place_is_bounded(sure: Certainty, order: [Text], at: Int) {
  require keeps_clear_margins(order, sure), 0 <= at < order.size
  claim order.count(rival => sure.is_clearly_faster(order[at], rival)) < order.size - at
  claim order.count(rival => sure.is_clearly_faster(rival, order[at])) <= at
}

proof fn the_rules_stand(pick: Pick, sure: Certainty, seats: Int, candidates: [Text]) {
  require pick.follows_rules(sure, seats, candidates)
  claim pick.stands(sure, seats, candidates)

  prove every order: List<Text>, at: Int {
    if is_permutation(order, candidates)
        and keeps_clear_margins(order, sure)
        and 0 <= at < order.size {
      (if is_in(sure, seats, candidates, order[at]) { at < seats })
        and (if is_out(sure, seats, candidates, order[at]) { at >= seats })
    }
  } by {
    place_is_bounded(sure, order, at)
  }
}
