// The dialog in which a poem's author is named.
import unicode
import extra/term_ui as ui
import ../app { App }
import ../meeting { Author, Meeting }
import ./widgets

pub fn show(edit state: App, poem: Size) {
  widgets.dialog(edit state, "Who wrote No. {poem + 1}?", (edit inner) => {
    ui.label(inner.circle.poems[poem].text, style: widgets.strong)
    uninvited =
      inner.circle.members.count(member => member.picks.has(poem) and not member.turns.has(poem))
    if uninvited > 0 {
      reminder = "{uninvited.with_noun("admirer hasn't", "admirers haven't")} had a turn yet."
      ui.label(reminder, style: widgets.caution)
    }

    is_entered =
      ui.text_input("answer", edit inner.answer, placeholder: "Part of a name, then Enter")
    if ui.has_changed("search", inner.answer) { inner.choice = 0 }
    authors = matching_authors(inner.circle, inner.answer)
    inner.choice = ui.list(
      "authors",
      authors.size,
      inner.choice,
      takes_focus: false,
      height: :fixed(8),
      row => { ui.label(inner.circle.author_name(authors[row])) },
    )

    if not is_entered { return }
    if authors.get(inner.choice) is some(author) {
      inner.settle(:reveal_author(poem, author))
    } else {
      inner.notice = :problem("Nobody has that name. Add an absent author on the Members page.")
    }
  })
}

// Returns the authors whose names contain what was typed, the closest first, so that typing "Ann"
// doesn't credit Anna Smith or Joanne when there's an Ann Lee.
fn matching_authors(circle: Meeting, typed: Str) -> List<Author> {
  wanted = unicode.name_key(typed)
  var authors = List.filled_by(circle.members.size, id => Author.member(id))

  // This is found only by its beginning, since it has names such as Ed inside it.
  if "unclaimed".starts_with(wanted.trim_prefix("(").trim_suffix(")")) { authors.push(:unclaimed) }
  authors.retain(author => unicode.name_key(circle.author_name(author)).contains(wanted))
  authors.sorted_by(author => {
    name = unicode.name_key(circle.author_name(author))
    has_the_words = words(wanted).all(word => words(name).has(word))
    (name != wanted, not has_the_words, not name.starts_with(wanted))
  })
}

fn words(name: Str) -> List<Str> {
  unicode
    .split_where(name, char => char.is_space() or unicode.is_punctuation_or_symbol(char))
    .filter(word => not word.is_empty())
}
