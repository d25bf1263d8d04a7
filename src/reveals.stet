// Revealing a poem's author, and the picks that count afterward.
part of meeting

// A poem is unclaimed if nobody speaks up for it, and no single member has claimed it by message.
pub type Author = member(Size) | unclaimed

pub fn Meeting.is_revealed(self, poem: Size) -> Bool {
  require poem < @poems.size

  @poems[poem].author is not none
}

pub fn Meeting.revealed_count(self) -> Size { @poems.count(poem => poem.author is not none) }

spec fn Meeting.has_no_authors(self) -> Bool {
  every poem in @poems { poem.author is none }
}

pub fn Meeting.author_name(self, author: Author) -> Str {
  match author {
    :member(id) => @members[id].name
    :unclaimed => "(unclaimed)"
  }
}

// The author's own pick stays on record, so that it still uses up their allowance, and comes back
// if the wrong name was entered.
pub fn Meeting.counted_pick(self, poem: Size, reader: Size) -> Pick? {
  require poem < @poems.size, reader < @members.size

  // Until the reveal, every pick counts. Afterward, every pick but the author's does.
  claim result == match @poems[poem].author {
    some(:member(author)) if author == reader => none
    else => @members[reader].picks.get(poem)
  }

  if @poems[poem].author == some(:member(reader)) { none } else { @entered_pick(poem, reader) }
}

// Returns the pick that a poem's reveal removed.
pub fn Meeting.own_pick(self, poem: Size) -> Pick? {
  require poem < @poems.size

  claim result == match @poems[poem].author {
    some(:member(id)) => @members[id].picks.get(poem)
    else => none
  }

  some(:member(author)) = @poems[poem].author else return none
  @entered_pick(poem, author)
}

pub fn Meeting.points(self, poem: Size) -> Size {
  require poem < @poems.size

  claim if @poems[poem].author is none { result == @entered_points(poem) }
  claim result
    == range_list(0, @members.size).sum(reader => points_for(@counted_pick(poem, reader)))

  prove @entered_points(poem)
    == range_list(0, @members.size).sum(reader => points_for(@members[reader].picks.get(poem)))
  @entered_points(poem) - points_for(@own_pick(poem))
}

// If the secretary chooses :unclaimed, the poem goes to whoever has claimed it, unless several
// have.
pub fn Meeting.reveal_author(edit self, poem: Size, chosen: Author) {
  require poem < @poems.size, if chosen is :member(id) { id < @members.size }

  claim succeeds == (@is_shuffled and (old @poems)[poem].author is none)
  claim if fails { identical(self, old self) }
  claim if succeeds {
    @poems[poem].author is some(author)
      and @poems == (old @poems).with_item_at(poem, Poem { text: (old @poems)[poem].text, author })
  }

  // A name that's chosen stands. Otherwise the poem is a member's just if they alone claimed it.
  claim if succeeds and chosen is :member(_) { @poems[poem].author == chosen }
  claim if succeeds and chosen is :unclaimed {
    every id in 0..@members.size {
      (@poems[poem].author == some(:member(id)))
        == (@has_claimed(id, poem)
          and every other in 0..@members.size { other == id or not @has_claimed(other, poem) })
    }
  }

  // Nobody is credited with a poem unless they were named, or said that it's theirs.
  claim if succeeds and @poems[poem].author is some(:member(id)) {
    chosen == :member(id) or (chosen is :unclaimed and (old self).has_claimed(id, poem))
  }

  claim identical(self, Meeting { ..old self, poems: @poems })

  if not @is_shuffled { fail Refusal.not_shuffled }
  if @is_revealed(poem) { fail Refusal.already_revealed }
  author: Author = if chosen is :unclaimed and @claimants(poem) is [only] {
    :member(only)
  } else {
    chosen
  }

  @poems[poem].author = author
}

// Forgets a poem's author, for when the wrong name or a wrong pick was entered.
pub fn Meeting.take_back_reveal(edit self, poem: Size) {
  require poem < @poems.size

  claim @poems == (old @poems).with_item_at(poem, Poem { text: (old @poems)[poem].text })
  claim identical(self, Meeting { ..old self, poems: @poems })

  @poems[poem].author = none
}
