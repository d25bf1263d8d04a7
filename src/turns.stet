// Who can be called on, who has been, and how often each member has spoken.
part of meeting

// Someone who passes isn't asked again about that poem, but hasn't spoken.
pub type Turn = spoke | passed

pub fn Member.times_spoken(self) -> Size {
  claim result == @turns.count((_, turn) => turn is :spoke)

  @turns.values().count(turn => turn == :spoke)
}

// Returns true if the member is there to be invited, and hasn't had a turn on this poem.
pub fn Member.awaits_turn(self, poem: Size) -> Bool { not @is_absent and not @turns.has(poem) }

pub fn Meeting.set_absence(edit self, member: Size, is_absent: Bool) {
  require member < @members.size

  claim identical(@members[..], (old @members).with_item_at(member, Member {
    ..(old @members)[member],
    is_absent,
  }))

  claim identical(self, Meeting { ..old self, members: @members })

  @members[member].is_absent = is_absent
}

pub fn Meeting.record_turn(edit self, poem: Size, member: Size, turn: Turn) {
  require poem < @poems.size, member < @members.size

  // Between the shuffle and the poem's reveal, a member's first turn on it is always accepted.
  claim succeeds
    == (@is_shuffled and @poems[poem].author is none and not (old @members)[member].turns.has(poem))
  claim if fails { identical(self, old self) }
  claim @members.size == old @members.size
  claim identical(self, Meeting { ..old self, members: @members })
  claim if succeeds {
    @members[member].turns.get(poem) == turn
      and @members[member].times_spoken()
        == (old @members)[member].times_spoken() + if turn == :spoke { 1 } else { 0 }
  }

  claim every other_poem in 0..@poems.size {
    other_poem == poem
      or @members[member].turns.get(other_poem) == (old @members)[member].turns.get(other_poem)
  }

  claim every other in 0..@members.size {
    other == member or identical(@members[other], (old @members)[other])
  }

  if not @is_shuffled { fail Refusal.not_shuffled }
  if @is_revealed(poem) { fail Refusal.already_revealed }
  if @members[member].turns.has(poem) { fail Refusal.turn_taken }
  @members[member].turns[poem] = turn
}

// Forgets one turn, spoken or passed, for when it was recorded by mistake.
pub fn Meeting.take_back_turn(edit self, poem: Size, member: Size) {
  require poem < @poems.size, member < @members.size

  claim succeeds == (@poems[poem].author is none and (old @members)[member].turns.has(poem))
  claim if fails { identical(self, old self) }
  claim @members.size == old @members.size
  claim identical(self, Meeting { ..old self, members: @members })
  claim if succeeds {
    not @members[member].turns.has(poem)
      and @members[member].times_spoken()
        == (old @members)[member].times_spoken()
          - if (old @members)[member].turns.get(poem) == :spoke { 1 } else { 0 }
  }

  claim every other_poem in 0..@poems.size {
    other_poem == poem
      or @members[member].turns.get(other_poem) == (old @members)[member].turns.get(other_poem)
  }

  claim every other in 0..@members.size {
    other == member or identical(@members[other], (old @members)[other])
  }

  if @is_revealed(poem) { fail Refusal.already_revealed }
  if not @members[member].turns.has(poem) { fail Refusal.no_turn }
  @members[member].turns.swap_remove(poem)
}
