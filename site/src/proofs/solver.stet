part of solver

spec fn Possibilities.is_linked(self) -> Bool {
  every at in 1..@arrivals.size {
    all_follow(@arrivals[at - 1], @arrivals[at]) and all_lead(@arrivals[at - 1], @arrivals[at])
  }
}

// If each step has one before it and one after it, then following those gives a whole dance.
proof fn steps_join_up(possible: Possibilities) {
  require possible.is_linked()
  claim possible.has_no_dead_ends()

  prove every at, steps in possible.arrivals {
    every step in steps {
      any dance: Dance { possible.includes(dance) and dance.steps[at] == step.value }
    }
  } by {
    grows_into_dance(possible, at, [step.value])
  }
}

// Some steps that follow each other, of which the first is one of those at `from`.
spec fn Possibilities.has_stretch(self, from: Int, stretch: [Step]) -> Bool {
  0 <= from < from + stretch.size <= @arrivals.size
    and (every at, step in stretch { @arrivals[from + at].has(Frozen.of(step)) })
    and every at in 1..stretch.size { stretch[at].before == stretch[at - 1].after }
}

proof fn grows_into_dance(possible: Possibilities, from: Int, stretch: [Step]) {
  require possible.is_linked() and possible.has_stretch(from, stretch)
  claim any dance: Dance {
    possible.includes(dance) and every at, step in stretch { dance.steps[from + at] == step }
  }

  decreases possible.arrivals.size - stretch.size

  if from > 0 {
    if possible.arrivals[from - 1].first_where(step => step.after == stretch[0].before)
        is some(last) {
      grows_into_dance(possible, from - 1, [last.value] + stretch)
    }
  } else if stretch.size < possible.arrivals.size {
    if possible.arrivals[stretch.size].first_where(
      step => step.before == stretch[stretch.size - 1].after
    ) is some(next) {
      grows_into_dance(possible, from, stretch + [next.value])
    }
  } else {
    make_a_dance(possible.size, stretch)
  }
}

proof fn ranks_tell_steps_apart(earlier: Steps, later: Steps) {
  require are_successive(earlier, later)
  claim every last in earlier {
    every next in later {
      if last.after.rank == next.before.rank { last.after == next.before }
    }
  } by {
    rank_identifies(last.after, next.before)
  }
}
