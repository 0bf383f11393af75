import ./helpers { sample_now, sample_state, user }

test "only the accounts with other limits change" {
  state = sample_state()
  lowered = Limits { ..state.limits(user("ann")), files: Limit(:at(500), :at(2000), 1h) }
  wanted = Map.of_pairs([
    (user("ann"), lowered),
    (user("bo"), state.limits(user("bo"))),
    (user("cy"), state.limits(user("cy"))),
  ])

  changed = state.changed_records(wanted, sample_now)
  expect changed.keys() == [user("ann")]
  expect changed[user("ann")].space == state.record(user("ann")).space
  expect changed[user("ann")].files == Quota { limit: lowered.files, grace_start: sample_now }
}

test "an account with a record and no usage is known, and keeps nothing" {
  state = State { ..sample_state(), usage: Map() }
  expect state.knows(user("ann"))
  expect state.used(user("ann")) == Used { space: 0, files: 0 }
}

test "an account that's in neither file has no limits, and keeps nothing" {
  state = sample_state()
  expect state.knows(user("cy")) and not state.knows(user("staff"))
  expect state.limits(user("staff")).space.hard == :unlimited
  expect state.used(user("staff")) == Used { space: 0, files: 0 }
}
