// Why each note that's left waiting has a note of no later rank to blame.
part of reasons

// Each arm that can get to a waiting note's bar would clash with a note of no later rank.
spec fn are_outranked(rail: Rail, planned: [Slot], ranks: [Rank]) -> Bool {
  ranks.size == planned.size and every at, slot in planned {
    (ranks[at] is :melody) == (slot.hit.part is :melody)
      and if slot.status is :waiting and is_under(rail, slot.hit) {
        is_outranked(rail, planned, ranks, at, slot.hit)
      }
  }
}

spec fn is_outranked(rail: Rail, planned: [Slot], ranks: [Rank], at: Int, hit: Hit) -> Bool {
  every arm in 0..max_arms {
    if slots.can_reach(rail, hit, arm) {
      any note, other in planned {
        is_rival(ranks, at, note) and slots.clash(rail, hit, arm, other)
      }
    }
  }
}

proof fn rivals_outrank(
  rail: Rail,
  planned: [Slot],
  ranks: [Rank],
  at: Int,
  hit: Hit,
  others: [Slot],
) {
  require slots.is_blocked(rail, others, hit), others.size == planned.size
  require every note, other in others {
    if other.is_struck() {
      other == planned[note].unpinned() and is_rival(ranks, at, note)
    }
  }

  claim is_outranked(rail, planned, ranks, at, hit)
}

proof fn waiting_are_outranked(
  marimba: Machine,
  notes: [Note],
  planned: [Slot],
  ranks: [Rank],
  rail: Rail,
) {
  require draft.is_draft(marimba, notes, planned),
    any known in marimba.rails { identical(known, rail) }
  require draft.honors_marks(marimba, notes, unpinned(planned)), ranks.size == notes.size
  require every at, slot in planned {
    ranks[at] == notes[at].rank_at(slot.hit.pitch)
      and (slot.is_struck()
        or (slot.hit == notes[at].hit() and draft.has_reason(marimba, planned, at)))
  }

  claim are_outranked(rail, planned, ranks)

  prove every at, slot in planned {
    if slot.status is :waiting and is_under(rail, slot.hit) {
      is_outranked(rail, planned, ranks, at, slot.hit)
    }
  } by {
    if notes[at].is_marked {
      others = draft.leaders(notes, unpinned(planned))
      prove every note, other in others {
        not other.is_struck() or other == planned[note].unpinned()
      }

      rivals_outrank(rail, planned, ranks, at, slot.hit, others)
    } else {
      rivals_outrank(rail, planned, ranks, at, slot.hit, slots.rivals(unpinned(planned), at))
    }
  }
}

proof fn rail_has_excuse(
  rail: Rail,
  planned: [Slot],
  ranks: [Rank],
  notes: [Size],
  chosen: [Slot],
  chosen_ranks: [Rank],
  requests: [Request],
  arms: [u8?],
  at: Int,
) {
  require passes.are_notes_on(rail, planned, notes), chosen.size == notes.size, 0 <= at < notes.size
  require slots.stand_for(rail, chosen, requests, arms), assignment.is_plan(rail, requests, arms)
  require ranks.size == planned.size, chosen_ranks.size == notes.size
  require every i, note in notes {
    chosen[i] == planned[note] and chosen_ranks[i] == ranks[note]
  }

  require arms[at] is none, is_outranked(rail, planned, ranks, notes[at], chosen[at].hit)

  spec rivals = rivals_among(chosen_ranks, arms, at)
  claim assignment.is_blocked(rail, requests, rivals, at)

  prove every arm in 0..max_arms {
    if assignment.can_reach(rail, requests, at, arm) {
      assignment.has_clash(rail, requests, rivals, at, arm)
    }
  } by {
    prove every i, note in notes {
      if is_rival(ranks, notes[at], note)
          and slots.clash(rail, chosen[at].hit, arm, planned[note]) {
        i != at and assignment.clash(rail, requests, at, arm, i, arm_at(rivals, i))
      }
    }
  }
}
