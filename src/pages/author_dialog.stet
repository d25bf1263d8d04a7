// The dialog in which a poem's author is named.
import unicode
import extra/term_ui as ui
import ../app { App }
import ../meeting { Author, Meeting }
import ../positions
import ./widgets

const visible_names = 8

// How what was typed fits a name.
table Fit     | distance: Int {
  whole_name  | 0
  whole_words | 1
  beginning   | 2
  any_part    | 3
  not_at_all  | 4
}

pub fn show(edit state: App, poem: Size) {
  widgets.dialog(edit state, "Who wrote No. {poem + 1}?", (edit inner) => {
    ui.label(inner.circle.poems[poem].text, style: widgets.strong)
    uninvited =
      inner.circle.members.count(member => member.picks.has(poem) and member.awaits_turn(poem))
    if uninvited > 0 {
      reminder = "{uninvited.with_noun("admirer hasn't", "admirers haven't")} had a turn yet."
      ui.label(reminder, style: widgets.caution)
    }

    is_entered =
      ui.text_input("answer", edit inner.answer, placeholder: "Part of a name, then Enter")
    authors = matching_authors(inner.circle, inner.answer)
    if ui.has_changed("search", inner.answer) {
      inner.choice = if has_clear_match(inner.circle, authors, inner.answer) { 0 } else { none }
    }

    inner.choice = author_list(inner.circle, authors, inner.choice)
    if not is_entered { return }
    if authors.is_empty() {
      inner.notice = :problem("Nobody has that name. Add an absent author on the Members page.")
    } else if inner.choice is some(row) {
      inner.settle(:reveal_author(poem, authors[row]))
    } else {
      inner.notice = :problem("Type more letters, or choose a name with the arrows.")
    }
  })
}

// Returns the row that's selected now, if any is.
fn author_list(circle: Meeting, authors: [Author], choice: Size?) -> Size? {
  if choice is some(selected) {
    return ui.list(
      "authors",
      authors.size,
      selected,
      takes_focus: false,
      height: :fixed(visible_names),
      row => { ui.label(circle.author_name(authors[row])) },
    )
  }

  // A ui.list always has a row selected.
  ui.column(height: :fixed(visible_names), () => {
    for author in authors.first_items(visible_names) { ui.label(circle.author_name(author)) }
  })

  if authors.is_empty() { return none }
  if ui.is_pressed(:down) { return 0 }
  if ui.is_pressed(:up) { authors.size - 1 } else { none }
}

// Returns true if something was typed, and the first of its matches is closer than the rest.
fn has_clear_match(circle: Meeting, matches: [Author], typed: Str) -> Bool {
  if search_key(typed).is_empty() or matches.is_empty() { return false }
  matches.size == 1
    or author_fit(circle, matches[0], typed).distance
      < author_fit(circle, matches[1], typed).distance
}

// Returns the authors whose names match what was typed, the closest first, so that typing "Ann"
// doesn't credit Anna Smith or Joanne when there's an Ann Lee.
fn matching_authors(circle: Meeting, typed: Str) -> List<Author> {
  var authors = positions.below(circle.members.size).map(id => Author.member(id))
  authors.push(:unclaimed)
  authors.retain(author => author_fit(circle, author, typed) != :not_at_all)
  authors.sorted_by(author => author_fit(circle, author, typed).distance)
}

fn author_fit(circle: Meeting, author: Author, typed: Str) -> Fit {
  as_shown = name_fit(circle.author_name(author), typed)
  if author is :member(_) { return as_shown }

  // (unclaimed) is found only by its beginning, since it has names such as Ed inside it. Its
  // brackets needn't be typed, so "un" fits it as closely as it does Una.
  bare = "unclaimed"
  if not bare.starts_with(search_key(typed).trim_prefix("(").trim_suffix(")")) {
    return :not_at_all
  }

  as_bare = name_fit(bare, typed)
  if as_bare.distance < as_shown.distance { as_bare } else { as_shown }
}

fn name_fit(name: Str, typed: Str) -> Fit {
  if meeting.twin_key(name) == meeting.twin_key(typed) { return :whole_name }
  (key, wanted) = (search_key(name), search_key(typed))
  if not key.contains(wanted) { return :not_at_all }
  if words(wanted).all(word => words(key).has(word)) { return :whole_words }
  if key.starts_with(wanted) { :beginning } else { :any_part }
}

// Capitals don't count, and any run of spaces is one.
fn search_key(text: Str) -> Text { unicode.words(unicode.name_key(text)).join(" ") }

fn words(name: Str) -> List<Str> {
  unicode
    .split_where(name, char => char.is_space() or unicode.is_punctuation_or_symbol(char))
    .filter(word => not word.is_empty())
}
