// The lemmas behind messages.stet's claims.
part of state

// The newest answer's moment is `before`, and each earlier answer keeps the moment that it had.
proof fn still_suited(before: State, after: State, holder: Holder, fits: Fits, answer: Answer) {
  require before.is_valid(), only_appends(before, after), before.suits_room(holder, fits, answer)
  claim after.suited_room(before.last_position, holder, fits, answer)
  claim every last: Int {
    every other: Holder {
      every earlier: Answer {
        if before.suited_room(last, other, fits, earlier) {
          after.suited_room(last, other, fits, earlier)
        }
      }
    }
  }
}
