// The lemmas behind messages.stet's claims.
part of state

// The newest answer's moment is `before`, and each earlier answer keeps the moment that it had.
proof fn still_suited(before: State, after: State, holder: Holder, turn: Turn, answer: Answer) {
  require before.is_valid(), only_appends(before, after), before.suits_room(holder, turn, answer)
  claim after.suited_room(before.last_position, holder, turn, answer)
  claim every last: Int {
    every other: Holder {
      every earlier: Answer {
        if before.suited_room(last, other, turn, earlier) {
          after.suited_room(last, other, turn, earlier)
        }
      }
    }
  }
}
