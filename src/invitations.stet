// The order in which members are invited to speak about a poem.
import ./meeting { Meeting, Member }
import ./positions

// Returns everyone present who hasn't had a turn on this poem. Its admirers come first, and then
// the others, so that a member who picked nothing still gets to speak.
pub fn queue(circle: Meeting, poem: Size) -> List<Size> {
  claim every member in result { member < circle.members.size }
  claim every id, member in circle.members {
    result.has(id) == (not member.is_absent and not member.turns.has(poem))
  }

  claim every later in 0..result.size {
    every earlier in 0..later { result[earlier] != result[later] }
  }

  claim every later in 0..result.size {
    every earlier in 0..later {
      may_precede(circle.members[result[earlier]], circle.members[result[later]], poem)
    }
  }

  ranked(circle.members, circle.poems.map(each => each.author is none), poem)
}

// An admirer never waits for someone who isn't one, or for an admirer who has spoken more.
spec fn may_precede(first: Member, second: Member, poem: Size) -> Bool {
  if first.picks.has(poem) == second.picks.has(poem) {
    first.times_spoken() <= second.times_spoken()
  } else {
    first.picks.has(poem)
  }
}

// Of those who have spoken equally often, whoever admires the fewest poems still to be discussed
// goes first, since they have the fewest chances left. Then a special pick goes before an ordinary
// one. This is told which poems are still to be discussed, but it can't see an author.
fn ranked(members: [Member], is_pending: [Bool], poem: Size) -> List<Size> {
  var waiting = positions.below(members.size)
  waiting.retain(id => members[id].awaits_turn(poem))
  waiting.sort_by(id => {
    member = members[id]
    pick = member.picks.get(poem)
    chances = member.picks.count((admired, _) => is_pending[admired])
    (pick is none, member.times_spoken(), chances, pick != :special)
  })

  waiting
}

// Two meetings in which the same poems are revealed invite people in the same order, whoever wrote
// those poems.
pub proof fn queue_ignores_authors(a: Meeting, b: Meeting, poem: Size) {
  require identical(a.members, b.members), a.poems.size == b.poems.size
  require every i in 0..a.poems.size { (a.poems[i].author is none) == (b.poems[i].author is none) }

  claim queue(a, poem) == queue(b, poem)
}
