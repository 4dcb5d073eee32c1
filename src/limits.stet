// The limits that the user puts on a run, with --budget and --within.
import ./position { square_count }
import ./search { Budget, had_whole_budget, moves_examined }

// `budget` is how many moves may be examined, and `within` is how many the attacker may take.
pub data Limits { budget: Budget, within: Int? = none }

// Returns how many moves the attacker may take. Without `within` there's no limit, so this is more
// than any board has room for.
pub fn Limits.max_moves(self) -> Int {
  // Other claims call this function too, so they wouldn't notice a slip in it.
  claim if @within is some(moves) { result == moves } else { result == square_count }

  @within else square_count
}

// Takes a search's moves out of the budget, so that the next search gets what's left.
pub fn Limits.spend(edit self, examined: Int) {
  proved require examined <= @budget

  @budget -= examined
}

// The call had the whole of the earlier budget, and took out just the moves that it examined.
pub spec fn Limits.is_left_of(self, earlier: Limits) -> Bool {
  had_whole_budget(earlier.budget)
    and @budget == earlier.budget - moves_examined()
    and @within == earlier.within
}
