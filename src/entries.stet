// What becomes of an entry on the Picks page. It's made a pick, is taken back by the secretary, or
// is kept as failed until they dismiss it.
part of app

// Why a typed entry didn't become a pick.
pub type EntryProblem =
  | unfinished
  | no_such_poem
  | no_poem_chosen
  | none_left(Pick)
  | refused(Refusal)

pub type FailedEntry =
  // `reader` is a name, since members can change places. `typed` ends with its o, s or x, if it has
  // one.
  | pick(reader: Text, typed: Text, EntryProblem)
  | message(RefusedMessage)

// Gives the current reader this pick for the chosen poem.
pub fn App.enter_pick(edit self, pick: Pick?) {
  // The pick is in the table, or else nothing has changed and there's one more failed entry.
  claim if @failed_entries.size == old @failed_entries.size {
    (old self).chosen_poem() is some(poem)
      and @circle.entered_pick(poem, old @cursor.member) == pick
  } else {
    @failed_entries.size == old @failed_entries.size + 1 and identical(@circle, old @circle)
  }

  claim (@chosen_poem() is none) == ((old self).chosen_poem() is none)

  // Either way, no other poem or reader is touched.
  claim @circle.members.size == old @circle.members.size
  claim every poem in 0..@circle.poems.size {
    every reader in 0..@circle.members.size {
      ((old self).chosen_poem() == poem and reader == old @cursor.member)
        or @circle.entered_pick(poem, reader) == (old @circle).entered_pick(poem, reader)
    }
  }

  (entry, chosen) = (trimmed(@entry), @chosen_poem())
  @drop_entry()
  poem = chosen else {
    if entry.is_empty() {
      @notice = :problem("No poem is chosen, so nothing was entered.")
      return @keep_failure(key_for(pick), :no_poem_chosen)
    }

    @notice = :problem("There's no poem {entry}, so nothing was entered.")
    return @keep_failure("{entry}{key_for(pick)}", :no_such_poem)
  }

  number = if entry.is_empty() { "{poem + 1}" } else { entry }
  typed = "{number}{key_for(pick)}"
  @apply(:set_pick(poem, @cursor.member, pick)) catch refusal {
    @notice = :problem(refusal.message)
    if refusal is :none_left and pick is some(kind) {
      return @keep_failure(typed, :none_left(kind))
    }

    return @keep_failure(typed, :refused(refusal))
  }
}

table key_for(pick: Pick?) -> Str {
  some(:ordinary) => "o"
  some(:special)  => "s"
  none            => "x"
}

// Call this before going elsewhere, so that what's typed next isn't joined to the entry.
pub fn App.leave_entry(edit self) {
  claim (@chosen_poem() is none) == ((old self).chosen_poem() is none)

  if @has_begun_entry() { @keep_failure(trimmed(@entry), :unfinished) }
  @drop_entry()
}

fn App.keep_failure(edit self, typed: Str, problem: EntryProblem) {
  reader = @circle.members[@cursor.member].name
  @failed_entries.push(:pick(reader, typed, problem))
}

pub fn App.dismiss_failure(edit self) {
  claim @failed_entries[..] == (old @failed_entries)[min(1, old @failed_entries.size)..]

  if not @failed_entries.is_empty() { @failed_entries.remove(0) }
}
