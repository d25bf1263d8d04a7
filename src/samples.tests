// Meetings for tests to start from.
import ./meeting { Meeting }

// Each row is a poem, and has a character for each reader: o for an ordinary pick, s for a special
// one, and . for neither. The readers are Ann, Ben, Cho and so on, and the poems "poem 1" and so
// on.
pub fn with_picks(rows: [Str]) -> Meeting {
  var circle = Meeting.new()
  for name in ["Ann", "Ben", "Cho", "Dee", "Eli"][..rows[0].size] { circle.add_member(name) }
  for poem in 0..rows.size { circle.add_poem("unnumbered {poem}") }
  circle.shuffle(1)
  for poem, row in rows {
    circle.correct_poem(poem, "poem {poem + 1}")
    for reader, mark in row.bytes {
      if mark == 'o' { circle.set_pick(poem, reader, :ordinary) }
      if mark == 's' { circle.set_pick(poem, reader, :special) }
    }
  }

  circle
}

// Ann Ito, Ben and Cho, with 12 shuffled poems and no picks.
pub fn ann_ben_and_cho() -> Meeting {
  var circle = with_picks(List.filled(12, "..."))
  circle.rename_member(0, "Ann Ito")
  circle
}

// The same, with Ann Lee in place of Cho, so that "Ann" fits two members.
pub fn two_anns_and_ben() -> Meeting {
  var circle = ann_ben_and_cho()
  circle.rename_member(2, "Ann Lee")
  circle
}
