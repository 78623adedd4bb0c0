part of last_hand

// Whether the results have just the sets whose next card is from a pile before `at`.
spec fn has_reached(
  finish: Finish,
  at: Int,
  results: Results,
  state: State,
  cursor: Cursor,
  earlier: Int,
  ways: Int,
) -> Bool {
  to_come = if at == cursor.pile {
    earlier * finish.sets(state, state.missing, at, cursor.taken)
  } else {
    ways * finish.sets(state, state.missing, at, 0)
  }

  results.of(finish.standing) + to_come
    == earlier * finish.sets(state, state.missing, cursor.pile, cursor.taken)
}
