// Pastes that make several changes. Each goes in whole, as one change to undo, or changes nothing.
part of app

// The start of a poem is enough to find it by, and more would push the reason off the screen.
const max_quote_width = 120

// What a pasted list adds.
pub table Addition | one: Str | many: Str {
  names            | "name"   | "names"
  poems            | "poem"   | "poems"
}

// Adds these as if they were typed in turn. If any is refused, it adds none, says why and returns
// false.
pub fn App.add_all(edit self, kind: Addition, texts: [Text]) -> Bool {
  claim result or (identical(@circle, old @circle) and @notice is some(:problem(_)))
  claim @is_one_change_from(old self)

  var changed = copy @circle
  for text in texts {
    change: Change = match kind {
      :names => :add_member(text)
      :poems => :add_poem(text)
    }

    change.apply(edit changed) catch refusal {
      quote = unicode.truncate(text, max_quote_width)
      @notice = :problem("Nothing was added, since \"{quote}\" is refused.\n{refusal.message}")
      return false
    }
  }

  @commit(changed)
  true
}
