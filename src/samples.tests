// Meetings for tests to start from.
import ./meeting { Meeting }

// Each row is a poem, and has a character for each reader: o for an ordinary pick, s for a special
// one, and . for neither. The readers are Ann, Ben, Cho and so on, and the poems "poem 1" and so
// on.
pub fn with_picks(rows: [Str]) -> Meeting {
  var circle = Meeting.new()
  for name in ["Ann", "Ben", "Cho", "Dee", "Eli"][..rows[0].size] { circle.add_member(name) }
  for poem in 0..rows.size { circle.add_poem("unnumbered {poem}") }
  circle.shuffle(1)
  for poem, row in rows {
    circle.correct_poem(poem, "poem {poem + 1}")
    for reader, mark in row.bytes {
      if mark == 'o' { circle.set_pick(poem, reader, :ordinary) }
      if mark == 's' { circle.set_pick(poem, reader, :special) }
    }
  }

  circle
}

// Ann Ito, Ben and Ann Lee, with 12 shuffled poems and no picks.
pub fn twelve_poems() -> Meeting {
  var circle = with_picks(List.filled(12, "..."))
  circle.rename_member(0, "Ann Ito")
  circle.rename_member(2, "Ann Lee")
  circle
}

// The same, with Cho in place of Ann Lee.
pub fn ann_ben_and_cho() -> Meeting {
  var circle = twelve_poems()
  circle.rename_member(2, "Cho")
  circle
}
