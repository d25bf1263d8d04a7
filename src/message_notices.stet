// What the secretary is told when a message is pasted. Neither notice may tell of a claim on a poem
// that isn't revealed.
part of app

// The discussion has moved on from a revealed poem, so this is where a rival claim on it is told.
fn entered_notice(circle: Meeting, sheets: Map<Size, SentSheet>) -> Notice {
  names = sheets.keys().map(reader => "{circle.members[reader].name}")
  what = if sheets.any((_, sent) => sent.sheet.picks.is_empty()) { "message" } else { "picks" }
  entered = "Entered the {what} from {names.join(", ")}."
  disputed = positions.below(circle.poems.size)
    .filter(poem => circle.rivals(poem).any(id => sheets.get(id)?.claims is not none))
    .map(poem => "No. {poem + 1}")
  if disputed.is_empty() { return :news(entered) }
  :problem("More than one member claims {disputed.join(", ")}. See the Discussion page.\n{entered}")
}

// The Picks page has the failed entry, which says where and why.
fn refusal_notice(page: Page) -> Notice {
  hint = if page == :picks { "" } else { " See the Picks page." }
  :problem("The message is refused, so none of it was entered.{hint}")
}
