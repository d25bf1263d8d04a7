// The poems that members have said by message are theirs. A claim tells who wrote a poem, so no
// other module can read one until that poem's reveal.
part of meeting

pub spec fn Meeting.has_claimed(self, member: Size, poem: Size) -> Bool {
  @claims.get(member) is some(poems) and poems.has(poem)
}

// Forgets the member's earlier claims. It doesn't matter who else has claimed these poems, or which
// are revealed, since a refusal would give an author away.
pub fn Meeting.replace_claims(edit self, member: Size, poems: Set<Size>) {
  require member < @members.size
  require every poem in poems { poem < @poems.size }

  claim succeeds == @is_shuffled
  claim if fails { identical(self, old self) }
  claim if succeeds {
    every poem in 0..@poems.size { @has_claimed(member, poem) == poems.has(poem) }
  }

  claim every other in 0..@members.size {
    every poem in 0..@poems.size {
      other == member or @has_claimed(other, poem) == (old self).has_claimed(other, poem)
    }
  }

  claim identical(self, Meeting { ..old self, claims: @claims })

  if not @is_shuffled { fail Refusal.not_shuffled }
  @claims[member] = poems
}

// Returns those who have claimed this poem, by the list of members.
fn Meeting.claimants(self, poem: Size) -> List<Size> {
  claim every id in result { id < @members.size }
  claim every id in 0..@members.size { result.has(id) == @has_claimed(id, poem) }
  claim every later in 0..result.size {
    every earlier in 0..later { result[earlier] < result[later] }
  }

  positions.below(@members.size).filter(id => @claims.get(id) is some(poems) and poems.has(poem))
}

// Returns those who have claimed this poem, if there are several and it's revealed. Telling of them
// any sooner would give its author away.
pub fn Meeting.rivals(self, poem: Size) -> List<Size> {
  require poem < @poems.size

  claim if @poems[poem].author is none { result.is_empty() }
  claim every id in result { id < @members.size }
  claim if @poems[poem].author is not none {
    every id in 0..@members.size {
      result.has(id)
        == (@has_claimed(id, poem)
          and any other in 0..@members.size { other != id and @has_claimed(other, poem) })
    }
  }

  if not @is_revealed(poem) { return [] }
  claimants = @claimants(poem)
  prove if claimants.size > 1 {
    claimants[0] != claimants[1]
      and @has_claimed(claimants[0], poem)
      and @has_claimed(claimants[1], poem)
  }

  if claimants.size > 1 { claimants } else { [] }
}

// Those who come after a member who's removed move up a place, and their claims go with them.
fn claims_without(claims: Map<Size, Set<Size>>, removed: Size) -> Map<Size, Set<Size>> {
  claim every id, poems in result {
    claims.get(if id < removed { id } else { id + 1 }) == some(poems)
  }

  claim every id, _ in claims {
    id == removed or result.has(if id < removed { id } else { id - 1 })
  }

  var kept = Map<Size, Set<Size>>()
  for id, poems in claims {
    if id < removed { kept[id] = poems }
    if id > removed { kept[id - 1] = poems }
  }

  kept
}
