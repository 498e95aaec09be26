// The terms in which the search is claimed to miss no plan.
part of planning

// Some of the offers, in order, that change nothing twice.
spec fn Search.is_selection(self, picks: [Size]) -> Bool {
  every later in 0..picks.size {
    picks[later] < @offers.size and every earlier in 0..later {
      picks[earlier] < picks[later]
        and not redesign.clash(@offers[picks[earlier]], @offers[picks[later]])
    }
  }
}

// It's a selection that `candidate` allows, with the figures that it gives.
spec fn Search.is_found(self, found: Candidate) -> Bool {
  @is_selection(found.picks)
    and @candidate(found.picks) returns _
    and @candidate(found.picks) == found
}

spec fn Candidate.ranks_with(self, other: Candidate) -> Bool {
  @at_aim > other.at_aim or (@at_aim == other.at_aim and @discarded <= other.discarded)
}

// It has more districts at the aim, or else fewer changes, or else discards no more.
spec fn Candidate.is_as_good_as(self, other: Candidate) -> Bool {
  if @at_aim != other.at_aim { return @at_aim > other.at_aim }
  if @picks.size != other.picks.size { return @picks.size < other.picks.size }
  @discarded <= other.discarded
}

// It's the best of the allowed plans of this size that begin with `picked`, or none if there's
// none.
spec fn Search.is_best_from(self, picked: [Size], size: Int, best: Candidate?) -> Bool {
  (if best is some(found) { @is_found(found) and found.picks.size == size })
    and every other: Candidate {
      if @is_found(other) and other.picks.size == size and picked.is_prefix_of(other.picks) {
        best is some(found) and found.ranks_with(other)
      }
    }
}

spec fn is_best_of(candidates: [Candidate?], best: Candidate?) -> Bool {
  (best is none or candidates.has(best)) and every candidate in candidates {
    if candidate is some(other) { best is some(found) and found.ranks_with(other) }
  }
}

// A longer plan goes on with one of the later offers, so it's in one of the branches.
proof fn best_branch_is_best(
  search: Search,
  picked: [Size],
  size: Int,
  first: Size,
  branches: [Candidate?],
  best: Candidate?,
) {
  require picked.size < size, first + branches.size == search.offers.size
  require first == if picked.last() is some(last) { last + 1 } else { 0 }
  require every skipped, branch in branches {
    search.is_best_from(picked + [first + skipped], size, branch)
  }

  require is_best_of(branches, best)
  claim search.is_best_from(picked, size, best)

  prove every other: Candidate {
    if search.is_found(other) and other.picks.size == size and picked.is_prefix_of(other.picks) {
      best is some(found) and found.ranks_with(other)
    }
  } by {
    spec skipped = other.picks[picked.size] - first
    prove branches[skipped] is some(branch) and branch.ranks_with(other)
  }
}
