// The lemmas behind discarding.stet's claims.
part of state

proof fn discarding_keeps_originals(before: State, after: State, name: Name) {
  require only_discards(before, after, name)
  claim loses_only_discarded(before, after)
}

// The only new neighbors are on either side of the cut, where a new curve starts.
proof fn discarding_keeps_validity(before: State, after: State, name: Name) {
  require before.is_valid(), only_discards(before, after, name), has_same_cuts(before, after)
  require after.has_true_counts()
  require if before.sensors.row(name) is some(was) {
    after.sensors.row(name) is some(now) and is_same_but_for_counts(was, now)
  }

  claim after.is_valid()

  others_keep_marks(before, after, name)
  others_keep_links(before, after, name)
  prove every position: Position {
    every next: Position {
      if position < next
          and after.stretch_at(name, position) is not none
          and after.stretch_at(name, next) is some(second)
          and after.has_none_in(name, position + 1, next) {
        before.has_none_in(name, position + 1, next)
          or (after.is_cut_off(name, position) and second.start == second.end)
      }
    }
  }

  prove every first: Stretch {
    every second: Stretch {
      every policy: Policy {
        if second.start == second.end { not can_pair(first, second, policy) }
      }
    }
  } by {
    unfold can_pair(first, second, policy)
  }

  prove after.is_in_range()
  prove after.has_true_marks(name)
  prove after.has_unbroken_curve(name)
  prove after.knows_newest(name)
  prove after.starts_afresh(name)
}
