// The lemmas behind state.stet's claims.
part of state

// Positions that are in order, and are just those that were handed out, are the batch's own.
proof fn are_all_handed_out(state: State, positions: [Position]) {
  require every j in 0..positions.size {
    every i in 0..j { positions[i] < positions[j] }
  }

  require every position in positions {
    state.is_handed_out(position) and state.backlog.row(position) is not none
  }

  require every position: Position {
    if state.is_handed_out(position) and state.backlog.row(position) is not none {
      positions.has(position)
    }
  }

  claim positions == state.handed_out().map(row => row.0)

  keys = state.handed_out().map(row => row.0)
  prove every j in 0..keys.size {
    every i in 0..j { keys[i] < keys[j] }
  }

  prove every position in positions { keys.has(position) }
}
