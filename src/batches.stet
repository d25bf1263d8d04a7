// Pastes that make several changes. Each goes in whole, as one change to undo, or changes nothing.
part of app

// The start of a poem is enough to find it by, and more would push the reason off the screen.
const max_quote_width = 120

// What a pasted list adds.
pub table Addition | one: Str | many: Str {
  names            | "name"   | "names"
  poems            | "poem"   | "poems"
}

// Adds these as if they were typed in turn. If any is refused, it adds none, says why and returns
// false.
pub fn App.add_all(edit self, kind: Addition, texts: [Text]) -> Bool {
  claim result or (identical(@circle, old @circle) and @notice is some(:problem(_)))
  claim @is_one_change_from(old self)

  var changed = copy @circle
  for text in texts {
    change: Change = match kind {
      :names => :add_member(text)
      :poems => :add_poem(text)
    }

    change.apply(edit changed) catch refusal {
      quote = unicode.truncate(text, max_quote_width)
      @notice = :problem("Nothing was added, since \"{quote}\" is refused.\n{refusal.message}")
      return false
    }
  }

  @commit(changed)
  true
}

// Enters every sheet in the message, or else none, and keeps it as one failed entry.
pub fn App.enter_message(edit self, paste: Str) {
  @leave_entry()
  lines = pasted.lines(paste)
  senders = @enter_sheets(lines) catch fault {
    @notice = :problem("The message is refused, so none of it was entered.")
    return @failed_entries.push(:message(fault, quote: lines[fault.line]))
  }

  names = senders.map(reader => "{@circle.members[reader].name}")
  @notice = :news("Entered the picks from {names.join(", ")}.")
}

// Returns the senders.
fn App.enter_sheets(edit self, lines: [Text]) -> List<Size> {
  sheets = messages.read(lines, @circle.members, @circle.poems.size)
  var changed = copy @circle
  for reader, sent in sheets {
    Change.replace_sheet(reader, sent.sheet).apply(edit changed) catch refusal {
      fail sent.fault(@circle, reader, refusal)
    }
  }

  @commit(changed)
  sheets.keys()
}
