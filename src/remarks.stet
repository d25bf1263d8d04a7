// What members have said about the poems that they picked.
part of meeting

// Replaces the remark of the pick that was handed in, or removes it if `typed` is blank. A reveal
// doesn't stop this, since a remark counts for no points.
pub fn Meeting.set_remark(edit self, poem: Size, reader: Size, typed: Str) {
  require reader < @members.size

  claim succeeds
    == ((old @members)[reader].picks.has(poem)
      and (unicode.trim(typed).is_empty() or is_line(typed)))
  claim if fails { identical(self, old self) }
  claim @members.size == old @members.size
  claim identical(self, Meeting { ..old self, members: @members })
  claim if succeeds {
    match @members[reader].remarks.get(poem) {
      some(remark) => remark == unicode.trim(typed)
      none => unicode.trim(typed).is_empty()
    }
  }

  claim keeps_other_remarks(old self, self, poem, reader)

  if not @members[reader].picks.has(poem) { fail Refusal.no_pick }
  if unicode.trim(typed).is_empty() {
    @members[reader].remarks.swap_remove(poem)
  } else {
    @members[reader].remarks[poem] = to_line(typed)
  }
}

// Returns the readers whose remarks on this poem count, by the list of members. The author's own
// stays on record, like their pick, and comes back if the reveal is taken back.
pub fn Meeting.remarkers(self, poem: Size) -> List<Size> {
  require poem < @poems.size

  claim every reader in result { reader < @members.size }
  claim every later in 0..result.size {
    every earlier in 0..later { result[earlier] < result[later] }
  }

  // Until the reveal, every remark counts. Afterward, every remark but the author's does.
  claim every id, member in @members {
    result.has(id) == (member.remarks.has(poem) and @poems[poem].author != some(:member(id)))
  }

  positions.below(@members.size).filter(reader => {
    @members[reader].remarks.has(poem) and @counted_pick(poem, reader) is not none
  })
}
