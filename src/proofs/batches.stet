// The lemmas behind batches.stet's claims.
part of state

// Positions that are in order, and are just those that were handed out, are the batch's own.
proof fn are_all_handed_out(state: State, positions: [Position]) {
  require every j in 0..positions.size {
    every i in 0..j { positions[i] < positions[j] }
  }

  require every position in positions {
    state.is_handed_out(position) and state.backlog.row(position) is not none
  }

  require every position: Position {
    if state.is_handed_out(position) and state.backlog.row(position) is not none {
      positions.has(position)
    }
  }

  claim positions == state.handed_out().map(row => row.0)

  keys = state.handed_out().map(row => row.0)
  prove every j in 0..keys.size {
    every i in 0..j { keys[i] < keys[j] }
  }

  prove every position in positions { keys.has(position) }
}

// What's left of each curve is its end, which was outside the batch and is as it was.
proof fn confirming_keeps_validity(before: State, after: State) {
  require before.is_valid(), only_confirms(before, after), identical(after.sensors, before.sensors)
  require after.has_true_counts(), drops_only_passed_cuts(before, after)
  claim after.is_valid()

  prove after.is_in_range()
  prove every name: Name { after.has_true_marks(name) }
  prove every name: Name { after.has_unbroken_curve(name) }
  prove every name: Name { after.knows_newest(name) }
  prove every name: Name { after.starts_afresh(name) }
}
