// The order in which poems are discussed.
import ./meeting { Meeting, Member }
import ./positions

// Returns every poem, with the most points first. A tie goes to the poem with more special picks,
// and then to the lower number. The points are those that were handed in, so a reveal moves
// nothing.
pub fn order(circle: Meeting) -> List<Size> {
  claim result.size == circle.poems.size
  claim every poem in result { poem < circle.poems.size }
  claim every poem in 0..circle.poems.size { result.count(each => each == poem) == 1 }
  claim every later in 0..result.size {
    every earlier in 0..later {
      circle.entered_points(result[earlier]) >= circle.entered_points(result[later])
    }
  }

  claim every later in 0..result.size {
    every earlier in 0..later { outranks(circle.members, result[earlier], result[later]) }
  }

  ranked(circle.poems.size, circle.members)
}

spec fn outranks(readers: [Member], first: Size, second: Size) -> Bool {
  points_ahead = meeting.points_given(readers, first) - meeting.points_given(readers, second)
  specials_ahead = special_picks(readers, first) - special_picks(readers, second)
  if points_ahead != 0 {
    points_ahead > 0
  } else if specials_ahead != 0 {
    specials_ahead > 0
  } else {
    first < second
  }
}

spec fn special_picks(readers: [Member], poem: Size) -> Int {
  readers.count(reader => reader.picks.get(poem) == :special)
}

// This is given the readers' picks and not the poems, so it can't see an author.
fn ranked(poem_count: Size, readers: [Member]) -> List<Size> {
  claim every later in 0..result.size {
    every earlier in 0..later { outranks(readers, result[earlier], result[later]) }
  }

  var poems = positions.below(poem_count)
  poems.sort_by(poem => {
    specials = readers.count(reader => reader.picks.get(poem) == :special)
    (-meeting.points_given(readers, poem), -specials)
  })

  poems
}

// Returns the first poem in the order that's still to be revealed. But a poem whose discussion has
// begun is finished first, even if a corrected pick has moved another ahead of it.
pub fn next_poem(circle: Meeting) -> Size? {
  // No poem is left out, and none comes up again after its reveal.
  claim (result is none) == every poem in circle.poems { poem.author is not none }
  claim if result is some(next) {
    next < circle.poems.size and circle.poems[next].author is none
  }

  claim if result is some(next) {
    every other, poem in circle.poems {
      if other != next and poem.author is none { comes_up_before(circle, next, other) }
    }
  }

  // A poem that was given more points waits only for a discussion that has already begun.
  claim if result is some(next) and not has_begun(circle, next) {
    every other, poem in circle.poems {
      if poem.author is none { circle.entered_points(other) <= circle.entered_points(next) }
    }
  }

  pending = order(circle).filter(poem => not circle.is_revealed(poem))
  prove every later in 0..pending.size {
    every earlier in 0..later { outranks(circle.members, pending[earlier], pending[later]) }
  }

  prove every id, poem in circle.poems { pending.has(id) == (poem.author is none) }
  spec at = pending.find_where(poem => circle.members.any(member => member.turns.has(poem))) else 0
  prove every k in 0..pending.size { k == at or comes_up_before(circle, pending[at], pending[k]) }
  pending.first_where(poem => circle.members.any(member => member.turns.has(poem)))
    else pending.first()
}

spec fn has_begun(circle: Meeting, poem: Size) -> Bool {
  any member in circle.members { member.turns.has(poem) }
}

spec fn comes_up_before(circle: Meeting, first: Size, second: Size) -> Bool {
  if has_begun(circle, first) == has_begun(circle, second) {
    outranks(circle.members, first, second)
  } else {
    has_begun(circle, first)
  }
}

// Two meetings that differ only in their poems' words and authors have the same order.
pub proof fn order_ignores_authors(a: Meeting, b: Meeting) {
  require identical(a.members, b.members), a.poems.size == b.poems.size

  claim order(a) == order(b)
}

// If the same poems have been revealed, the same one is next, whoever wrote them.
pub proof fn next_poem_ignores_authors(a: Meeting, b: Meeting) {
  require identical(a.members, b.members), a.poems.size == b.poems.size
  require every i in 0..a.poems.size { (a.poems[i].author is none) == (b.poems[i].author is none) }

  claim next_poem(a) == next_poem(b)
}
