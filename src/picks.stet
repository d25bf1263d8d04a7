// The picks that members hand in, their allowances and their points.
part of meeting

pub table Pick | points: Size {
  ordinary     | 1
  special      | 2
}

// How many picks of each kind a member may make.
pub data Allowance { ordinary: Size, special: Size }

pub fn Allowance.limit(self, kind: Pick) -> Size {
  claim result == if kind is :special { @special } else { @ordinary }

  match kind {
    :ordinary => @ordinary
    :special => @special
  }
}

pub fn Member.used(self, kind: Pick) -> Size {
  claim result == @picks.count((_, pick) => pick == kind)

  @picks.values().count(pick => pick == kind)
}

pub fn Meeting.picks_left(self, reader: Size, kind: Pick) -> Size {
  require reader < @members.size

  claim result + @members[reader].used(kind) == @allowance.limit(kind)

  @allowance.limit(kind) - @members[reader].used(kind)
}

// Returns the readers who could still make a pick.
pub fn Meeting.readers_with_picks_left(self) -> List<Member> {
  with_picks_left(@members, @allowance, @poems.size)
}

// This is given the number of poems and not the poems, so it can't see an author.
fn with_picks_left(readers: [Member], allowance: Allowance, poem_count: Size) -> List<Member> {
  readers.filter(reader => {
    reader.picks.size < poem_count
      and Pick.all.any(kind => reader.used(kind) < allowance.limit(kind))
  })
}

// The warnings about allowances are the same whoever wrote the poems, revealed or not.
pub proof fn warnings_ignore_authors(a: Meeting, b: Meeting, reader: Size, kind: Pick) {
  require identical(a.members, b.members), a.poems.size == b.poems.size, a.allowance == b.allowance
  require reader < a.members.size

  claim a.picks_left(reader, kind) == b.picks_left(reader, kind)
  claim identical(a.readers_with_picks_left(), b.readers_with_picks_left())
}

pub fn Meeting.set_allowance(edit self, kind: Pick, limit: Size) {
  claim succeeds == every member in @members { member.used(kind) <= limit }
  claim if succeeds { @allowance.limit(kind) == limit }
  claim if fails { identical(self, old self) }
  claim every other: Pick {
    other == kind or @allowance.limit(other) == (old @allowance).limit(other)
  }

  claim identical(self, Meeting { ..old self, allowance: @allowance })

  if @members.any(member => member.used(kind) > limit) { fail Refusal.allowance_in_use }
  match kind {
    :ordinary => @allowance.ordinary = limit
    :special => @allowance.special = limit
  }
}

// Returns the pick as it was handed in, even if a reveal has removed it from the count.
pub fn Meeting.entered_pick(self, poem: Size, reader: Size) -> Pick? {
  require reader < @members.size

  @members[reader].picks.get(poem)
}

fn points_for(pick: Pick?) -> Size { pick?.points else 0 }

pub fn points_given(readers: [Member], poem: Size) -> Size {
  readers.sum(reader => points_for(reader.picks.get(poem)))
}

// Returns a poem's total as the picks were handed in, which no reveal changes.
pub fn Meeting.entered_points(self, poem: Size) -> Size {
  claim result
    == @members.count(member => member.picks.get(poem) == some(:ordinary))
      + 2 * @members.count(member => member.picks.get(poem) == some(:special))

  points_given(@members, poem)
}

// Fills one cell of the table, or clears it if `pick` is none.
pub fn Meeting.set_pick(edit self, poem: Size, reader: Size, pick: Pick?) {
  require poem < @poems.size, reader < @members.size

  // Between the shuffle and the poem's reveal, a pick within the allowance is always accepted.
  claim succeeds
    == (@is_shuffled
      and @poems[poem].author is none
      and (old self).has_room_for(poem, reader, pick))
  claim if fails { identical(self, old self) }
  claim @members.size == old @members.size
  claim identical(self, Meeting { ..old self, members: @members })
  claim if succeeds { @members[reader].picks.get(poem) == pick }
  claim every other_poem in 0..@poems.size {
    every other_reader in 0..@members.size {
      (other_poem == poem and other_reader == reader)
        or @members[other_reader].picks.get(other_poem)
          == (old @members)[other_reader].picks.get(other_poem)
    }
  }

  // The pick's remark stays unless the pick is cleared, and so does every other.
  claim if pick is not none { keeps_remarks(old self, self) }
  claim keeps_other_remarks(old self, self, poem, reader)

  if not @is_shuffled { fail Refusal.not_shuffled }
  if @is_revealed(poem) { fail Refusal.already_revealed }
  if pick == @entered_pick(poem, reader) { return }
  if pick is some(kind) {
    if @picks_left(reader, kind) == 0 { fail Refusal.none_left }
    @members[reader].picks[poem] = kind
  } else {
    @members[reader].picks.swap_remove(poem)
    @members[reader].remarks.swap_remove(poem)
  }
}

spec fn Meeting.has_room_for(self, poem: Size, reader: Size, pick: Pick?) -> Bool {
  kind = pick else return true
  @members[reader].picks.get(poem) == pick or @members[reader].used(kind) < @allowance.limit(kind)
}
