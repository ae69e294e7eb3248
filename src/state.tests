import ./samples { monday }

test "the latest 100 revisions are kept" {
  var state = State {}
  for _ in 0..102 {
    state.add_revision(Revision {
      at: monday.at,
      because_of: [],
      moves: [],
      calendar: state.calendar(monday.today),
    })
  }

  expect state.revisions.size() == 100 and state.revisions.has(3) and state.last_revision() == 102
}
