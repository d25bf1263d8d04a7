// Which poem a key on the Picks page goes to. That's the one whose number is in the entry, or if no
// entry is begun, the one at the cursor. But the cursor follows a number as it's typed, so on the
// way to a wrong number such as 99 it stops at 9, which nobody picked. After such an entry no poem
// is chosen until one is typed or moved to.
//
// Only this file writes `entry`, or uses `is_cursor_chosen`. The rest ask `chosen_poem`.
part of app

fn trimmed(entry: Str) -> Text {
  unicode.trim_where(entry, char => char is ',' or char.is_space())
}

pub fn App.has_begun_entry(self) -> Bool { not trimmed(@entry).is_empty() }

pub fn App.chosen_poem(self) -> Size? {
  if @has_begun_entry() {
    return meeting.poem_numbered(trimmed(@entry), @circle.poems.size)
  }

  if @is_cursor_chosen { @cursor.poem } else { none }
}

pub fn App.extend_entry(edit self, typed: Str) {
  claim @entry == old @entry + typed

  @entry.add(typed)
  @follow_entry()
}

pub fn App.shorten_entry(edit self) {
  // What's left may be a poem's number, but if that's erased too, the cursor is no guide.
  if @chosen_poem() is none { @is_cursor_chosen = false }
  _ = @entry.pop()
  @follow_entry()
}

fn App.follow_entry(edit self) {
  if @chosen_poem() is some(poem) { @cursor.poem = poem }
}

pub fn App.drop_entry(edit self) {
  // However an entry ends, a poem is still chosen just if one was. Otherwise the next key would go
  // to a poem that the cursor passed on the way to a wrong number.
  claim (@chosen_poem() is none) == ((old self).chosen_poem() is none)

  @is_cursor_chosen = @chosen_poem() is not none
  @entry.clear()
}

// Leaves the entry, and chooses the poem where the cursor ends up. It stops at the table's edges.
pub fn App.move_in_table(edit self, down: Int, right: Int) {
  @leave_entry()
  @is_cursor_chosen = true
  @cursor.poem = (@cursor.poem + down).clamp(0, @circle.poems.size - 1)
  @cursor.member = (@cursor.member + right).clamp(0, @circle.members.size - 1)
}

// Where a change was made, for undo to go back to.
type Place { cursor: Cursor, is_cursor_chosen: Bool }

fn App.place(self) -> Place {
  Place { cursor: @cursor, is_cursor_chosen: @is_cursor_chosen }
}

// Undo neither types a poem nor moves to one, so if none is chosen now, none is afterward. And if
// none was chosen then, as when a message follows a wrong number, that cursor is on a poem that
// nobody picked.
fn App.return_to(edit self, place: Place) {
  @cursor = place.cursor
  @is_cursor_chosen = @is_cursor_chosen and place.is_cursor_chosen
}
