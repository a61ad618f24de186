// Each of these shares out a round whose allowance is 100.

fn rival_of(planning: Int, search: F64?) -> Rival { Rival { alternatives: [], planning, search } }

// Returns each turn's rival and limit, and the next allowance.
fn shared_out(written_search: F64?, take rivals: List<Rival>) -> (List<(Size, Int)>, Int) {
  schedule = Schedule(Lineup { written_search, rivals }, 100)
  (schedule.turns.map(turn => (turn.rival, turn.limit)), schedule.next_allowance)
}

test "a promising rival gets a longer turn only if it should end in it" {
  expect allowance_for_rival(rival_of(50, 400.0), 100) == 450
  expect allowance_for_rival(rival_of(50, 401.0), 100) == 150
}

test "it waits until the rule as written has had a good part of its planning" {
  expect allowance_for_rival(rival_of(400, 1.0), 100) == 500
  expect allowance_for_rival(rival_of(401, 1.0), 100) is none
}

test "the favorite goes first, and then the outsiders share one turn" {
  rivals = [rival_of(10, none), rival_of(10, 90.0), rival_of(10, 50.0), rival_of(10, 50.0)]
  expect shared_out(1000.0, rivals) == ([(2, 160), (0, 25), (1, 25), (3, 25)], 400)
}

test "with no favorite, the outsiders wait if the rule as written should end soon" {
  expect shared_out(1000.0, [rival_of(10, 490.0)]) == ([], 3000)
  expect shared_out(50.0, [rival_of(10, none)]) == ([], 400)
}

test "they don't wait for an end that is far off, overdue or unknown" {
  written_search: F64? = each(1100.0, 8.0, none)
  expect shared_out(written_search, [rival_of(10, none)]) == ([(0, 50)], 400)
}
