// The proof that no Change, accepted or refused, depends on who has claimed a poem, or on who wrote
// those that have been revealed. Otherwise a refusal could hint at who wrote the rest.
part of changes

// The two meetings differ at most in their claims, and in who wrote the poems that have been
// revealed.
spec fn are_alike(a: Meeting, b: Meeting) -> Bool {
  a.title == b.title
    and a.allowance == b.allowance
    and a.is_shuffled == b.is_shuffled
    and identical(a.members, b.members)
    and a.poems.size == b.poems.size
    and every id, poem in a.poems {
      poem.text == b.poems[id].text and (poem.author is none) == (b.poems[id].author is none)
    }
}

// Two such meetings give the same answer to a change, and are still alike afterward, even if it's a
// reveal that names a different author in each, or it claims different poems in each. The program
// doesn't call this.
pub fn changes_ignore_authors(
  edit a: Meeting,
  edit b: Meeting,
  change: Change,
  other_author: Author,
  other_poems: Set<Size>,
) -> Bool fails nothing {
  proved require are_alike(a, b)

  claim result and are_alike(a, b)

  other: Change = match change {
    :reveal_author(poem, _) => :reveal_author(poem, other_author)
    :replace_claims(member, _) => :replace_claims(member, other_poems)
    else => change
  }

  refusal(edit a, change) == refusal(edit b, other)
}

fn refusal(edit circle: Meeting, change: Change) -> Refusal? {
  change.apply(edit circle) catch reason { return reason }
  none
}
