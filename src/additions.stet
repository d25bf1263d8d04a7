// Adds a pasted list of names or poems. It goes in whole, as one change to undo, or changes
// nothing.
part of app

// The start of a poem is enough to find it by, and more would push the reason off the screen.
const max_quote_width = 120

// What a pasted list adds.
pub table Addition | one: Str | many: Str {
  names            | "name"   | "names"
  poems            | "poem"   | "poems"
}

// Adds these as if they were typed in turn. If any is refused, it adds none, says why and returns
// false.
pub fn App.add_all(edit self, kind: Addition, texts: [Text]) -> Bool {
  claim result or (identical(@circle, old @circle) and @notice is some(:problem(_)))
  claim @is_one_change_from(old self)
  claim if result { has_added(old @circle, @circle, kind, texts) }

  var changed = copy @circle
  for done, text in texts {
    // The copy has just the texts that are done. The meeting gets none until they all are.
    invariant has_added(@circle, changed, kind, texts[..done])

    change: Change = match kind {
      :names => :add_member(text)
      :poems => :add_poem(text)
    }

    change.apply(edit changed) catch refusal {
      quote = unicode.truncate(text, max_quote_width)
      @notice = :problem("Nothing was added, since \"{quote}\" is refused.\n{refusal.message}")
      return false
    }
  }

  @commit(changed)
  true
}

// The list ends with just these, in order, and the rest of the meeting is as it was.
spec fn has_added(before: Meeting, after: Meeting, kind: Addition, texts: [Text]) -> Bool {
  meeting.keeps_claims(before, after) and match kind {
    :names => has_same_settings(before, after)
      and after.poems == before.poems
      and after.members.size == before.members.size + texts.size
      and (every id, member in before.members { after.members[id] == member })
      and every at, text in texts {
        after.members[before.members.size + at].name == unicode.trim(text)
      }
    :poems => has_same_settings(before, after)
      and after.members == before.members
      and after.poems.size == before.poems.size + texts.size
      and (every id, poem in before.poems { after.poems[id] == poem })
      and every at, text in texts {
        after.poems[before.poems.size + at].text == unicode.trim(text)
      }
  }
}
