// What the loops in plan.stet keep true, and the lemmas that its claims need.
part of plan

spec fn is_free(unused: Map<Text, List<Size>>, label: Text, at: Int) -> Bool {
  unused.get(label) is some(candidates) and any free in candidates { free == at }
}

// Each copy is either listed once under its label, or matched to one item.
spec fn tracks(unused: Map<Text, List<Size>>, held: [Held], matches: [Size?]) -> Bool {
  (every label, candidates in unused {
    candidates.all_distinct(free => free) and every free in candidates {
      free < held.size and held[free].label == label and not matches.has(free)
    }
  })
    and (every at in 0..held.size { is_free(unused, held[at].label, at) or matches.has(at) })
    and every i in 0..matches.size {
      every j in 0..matches.size {
        if i != j and matches[i] is not none { matches[i] != matches[j] }
      }
    }
}

// The step takes away a copy that comes before this position, and wasn't matched.
spec fn is_leaving(step: Step, held: [Held], matches: [Size?], before: Int) -> Bool {
  need_in(step) is none
    and any at in 0..min(before, held.size) { copy_in(step) == held[at] and not matches.has(at) }
}

spec fn is_matched(step: Step, wanted: Wanted, held: [Held], match_at: Size?) -> Bool {
  need_in(step) == wanted
    and if match_at is some(at) {
      at < held.size and copy_in(step) == held[at]
    } else {
      copy_in(step) is none
    }
}

proof fn pairing_is_best(
  planned: [Step],
  leaving: Size,
  needs: [Wanted],
  held: [Held],
  matches: [Size?],
) {
  require matches.size == needs.size, planned.size == leaving + needs.size
  require every i in 0..leaving { is_leaving(planned[i], held, matches, held.size) }
  require every i in 0..needs.size { is_matched(planned[leaving + i], needs[i], held, matches[i]) }
  require every i in 0..needs.size {
    every j in 0..needs.size {
      if i != j and matches[i] is not none { matches[i] != matches[j] }
    }
  }

  require every index in 0..needs.size {
    every at in 0..held.size {
      if rank(held[at], needs[index]) < unusable { is_settled(needs, held, matches, index, at) }
    }
  }

  claim is_best_pairing(planned)

  prove every b in 0..planned.size {
    if need_in(planned[b]) is not none {
      b >= leaving and is_matched(planned[b], needs[b - leaving], held, matches[b - leaving])
    }
  }
}

proof fn right_copy_is_kept(
  planned: [Step],
  needs: [Wanted],
  held: [Held],
  existing: Held,
  wanted: Wanted,
) {
  require held.has(existing), is_already_right(existing, wanted, needs, held)
  require any step in planned { need_in(step) == wanted }
  require every step in planned {
    if need_in(step) is some(target) { needs.has(target) }
  }

  require every step in planned { has_reason(step) and not loses_markings(step) }
  require deals_with(planned, held), is_best_pairing(planned)
  claim planned.has(:keep(existing, wanted))

  if planned.first_where(step => copy_in(step) == existing) is some(a)
      and planned.first_where(step => need_in(step) == wanted) is some(b) {
    // The copy's step or the item's has the best rank, and whichever it is keeps this copy.
    prove rank_of(a) == 0 or rank_of(b) == 0
    prove if rank_of(a) == 0 { a == :keep(existing, wanted) }
    prove if rank_of(b) == 0 { b == :keep(existing, wanted) }
  }
}
