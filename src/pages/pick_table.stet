// Draws the table of poems against readers.
import extra/tui { Frame, Style }
import ../app { Cursor }
import ../meeting { Meeting, Pick }
import ./widgets

// A row of names above the poems, and a row for each allowance below them.
const fixed_rows = 3
const min_text_width = 16
const points_width = 4

// The rows or the columns that are on the screen.
type Span { start: Int, end: Int }

// Turns a whole screenful at a time, so that the table stays still while the cursor moves in it.
fn span_around(cursor: Size, count: Size, room: Int) -> Span {
  size = max(room, 1)
  start = min(cursor / size * size, max(count - size, 0))
  Span { start, end: min(start + size, count) }
}

// `chosen` is the poem that a pick would go to, which has its cell highlighted.
pub fn draw(edit frame: Frame, circle: Meeting, cursor: Cursor, chosen: Size?) {
  // A long name is cut short, since the page shows the current reader's in full.
  longest_name = circle.members.map(member => tui.display_width(member.name)).max() else 0
  cell_width = longest_name.clamp(5, 7) + 1
  room = (frame.columns - min_text_width - points_width - 2) / cell_width
  readers = span_around(cursor.member, circle.members.size, room)
  poems = span_around(cursor.poem, circle.poems.size, frame.rows - fixed_rows)
  text_width =
    max(frame.columns - points_width - 2 - cell_width * min(max(room, 1), circle.members.size), 0)
  first_cell = text_width + points_width + 1

  frame.put(0, 0, "{poems.start + 1}-{poems.end} of {circle.poems.size}", widgets.muted)
  frame.put(text_width, 0, "Pts".pad_start(points_width), widgets.muted)
  if readers.start > 0 { frame.put(first_cell - 1, 0, "‹", widgets.strong) }
  if readers.end < circle.members.size { frame.put(frame.columns - 1, 0, "›", widgets.strong) }
  for poem in poems.start..poems.end {
    row = 1 + poem - poems.start
    style = Style { bold: poem == cursor.poem, dim: circle.is_revealed(poem) }
    number = "{poem + 1}".pad_start("{circle.poems.size}".size)
    frame.put(0, row, tui.truncate("{number} {circle.poems[poem].text}", text_width), style)
    frame.put(text_width, row, "{circle.points(poem)}".pad_start(points_width), style)
  }

  for row, kind in Pick.all {
    label = "{widgets.mark(kind)} {kind.name} picks"
    frame.put(0, 1 + poems.end - poems.start + row, label, widgets.muted)
  }

  for reader in readers.start..readers.end {
    left = first_cell + (reader - readers.start) * cell_width
    for row, cell in reader_column(circle, reader, poems, cursor, chosen) {
      frame.put(left, row, centered(cell.text, cell_width), cell.style)
    }
  }
}

fn reader_column(
  circle: Meeting,
  reader: Size,
  poems: Span,
  cursor: Cursor,
  chosen: Size?,
) -> List<tui.Run> {
  member = circle.members[reader]
  is_current = reader == cursor.member
  var cells: List<tui.Run> = [
    tui.Run {
      text: member.name,
      style: Style { bold: is_current, color: if is_current { :cyan } else { :usual } },
    },
  ]
  for poem in poems.start..poems.end {
    var cell = pick_cell(circle, poem, reader)
    cell.style.reverse = is_current and chosen == poem
    cells.push(cell)
  }

  for kind in Pick.all {
    style = if circle.picks_left(reader, kind) > 0 { widgets.caution } else { widgets.good }
    cells.push(tui.Run { text: "{member.used(kind)}/{circle.allowance.limit(kind)}", style })
  }

  cells
}

fn pick_cell(circle: Meeting, poem: Size, reader: Size) -> tui.Run {
  if circle.counted_pick(poem, reader) is some(kind) {
    return tui.Run { text: widgets.mark(kind), style: widgets.strong }
  }

  was_removed = circle.entered_pick(poem, reader) is not none
  tui.Run { text: if was_removed { "×" } else { "·" }, style: widgets.muted }
}

fn centered(text: Str, width: Size) -> Text {
  shown = tui.truncate(text, width - 1)
  spare = width - tui.display_width(shown)
  " ".repeat(spare - spare / 2) + shown + " ".repeat(spare / 2)
}
