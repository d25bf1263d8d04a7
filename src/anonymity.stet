// The proof that no change, accepted or refused, depends on who wrote the poems that have been
// revealed. Otherwise a refusal could hint at who wrote the rest. The program doesn't call this.
import ./meeting { Author, Meeting, Pick, Refusal, Turn }

// Every change that the secretary can make. A new one has to be added here by hand.
pub type Change =
  | set_title(Text)
  | set_allowance(Pick, Size)
  | add_member(Text)
  | rename_member(member: Size, Text)
  | remove_member(member: Size)
  | add_poem(Text)
  | correct_poem(poem: Size, Text)
  | remove_poem(poem: Size)
  | shuffle(seed: Int)
  | reopen
  | set_pick(poem: Size, reader: Size, Pick?)
  | record_turn(poem: Size, member: Size, Turn)
  | reveal_author(poem: Size)
  | take_back_reveal(poem: Size)

// The two meetings differ at most in who wrote the poems that have been revealed.
spec fn are_alike(a: Meeting, b: Meeting) -> Bool {
  a.title == b.title
    and a.allowance == b.allowance
    and a.is_shuffled == b.is_shuffled
    and identical(a.members, b.members)
    and a.poems.size == b.poems.size
    and every id, poem in a.poems {
      poem.text == b.poems[id].text and (poem.author is none) == (b.poems[id].author is none)
    }
}

// Two such meetings give the same answer to a change, and are still alike afterward, even if it's a
// reveal that names a different author in each.
pub fn changes_ignore_authors(
  edit a: Meeting,
  edit b: Meeting,
  change: Change,
  authors: (Author, Author),
) -> Bool fails nothing {
  proved require are_alike(a, b)

  claim result and are_alike(a, b)

  refusal(edit a, change, authors.0) == refusal(edit b, change, authors.1)
}

fn refusal(edit circle: Meeting, change: Change, author: Author) -> Refusal? {
  {
    match change {
      :set_title(typed) => circle.set_title(typed)
      :set_allowance(kind, limit) => circle.set_allowance(kind, limit)
      :add_member(typed) => circle.add_member(typed)
      :rename_member(member, typed) => circle.rename_member(member, typed)
      :remove_member(member) => circle.remove_member(member)
      :add_poem(typed) => circle.add_poem(typed)
      :correct_poem(poem, typed) => circle.correct_poem(poem, typed)
      :remove_poem(poem) => circle.remove_poem(poem)
      :shuffle(seed) => circle.shuffle(seed)
      :reopen => circle.reopen()
      :set_pick(poem, reader, pick) => circle.set_pick(poem, reader, pick)
      :record_turn(poem, member, turn) => circle.record_turn(poem, member, turn)
      :reveal_author(poem) => circle.reveal_author(poem, author)
      :take_back_reveal(poem) => circle.take_back_reveal(poem)
    }
  } catch reason {
    return reason
  }

  none
}
