// The order in which poems are discussed.
import ./meeting { Meeting, Member }

// Returns every poem, with the most points first. A tie goes to the poem with more special picks,
// and then to the lower number. The points are those that were handed in, so a reveal moves
// nothing.
pub fn order(circle: Meeting) -> List<Size> {
  claim result.size == circle.poems.size
  claim every poem in result { poem < circle.poems.size }
  claim every poem in 0..circle.poems.size { result.count(each => each == poem) == 1 }
  claim every later in 0..result.size {
    every earlier in 0..later {
      circle.entered_points(result[earlier]) >= circle.entered_points(result[later])
    }
  }

  ranked(circle.poems.size, circle.members)
}

// This is given the readers' picks and not the poems, so it can't see an author.
fn ranked(poem_count: Size, readers: [Member]) -> List<Size> {
  var poems = List.filled_by(poem_count, poem => Size(poem))
  poems.sort_by(poem => {
    specials = readers.count(reader => reader.picks.get(poem) == :special)
    (-meeting.points_given(readers, poem), -specials)
  })

  poems
}

// Returns the first poem in the order that's still to be revealed. But a poem whose discussion has
// begun is finished first, even if a corrected pick has moved another ahead of it.
pub fn next_poem(circle: Meeting) -> Size? {
  pending = order(circle).filter(poem => not circle.is_revealed(poem))
  pending.first_where(poem => circle.members.any(member => member.turns.has(poem)))
    else pending.first()
}

// Two meetings that differ only in their poems' words and authors have the same order.
pub proof fn order_ignores_authors(a: Meeting, b: Meeting) {
  require identical(a.members, b.members), a.poems.size == b.poems.size

  claim order(a) == order(b)
}
