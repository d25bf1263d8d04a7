// Follows the first meeting in README.md, so that it always runs as shown.
import server/scenarios { read_file }
import ./main
import ./window { Window }

const readme: Str = embed "../README.md"

fn between(text: Str, start: Str, end: Str) -> Str {
  (text.cut_text(start).1 else panic("README.md has no {start}")).cut_text(end).0
}

table key_named(name: Str) -> Str {
  "Enter" => "\r"
  "Tab"   => "\t"
  else    => panic("README.md names a key that this test doesn't know")
}

// What's between backticks is typed, and each other word is a key's name.
fn keys_in(cell: Str) -> Text {
  var keys = ""
  for at, part in cell.split('`').list() {
    keys.add(if at % 2 == 1 { part } else { part.words().map(key_named).join("") })
  }

  keys
}

test "the first meeting runs as shown" with scenarios {
  example = between(readme, "## A first meeting", "\n## ")
  steps = between(example, "|-|-|-|\n", "\n\n").lines().map(row => row.split('|').list())
  booklet = between(example, "may/booklet.txt:\n", "\n## ").replace("\n    ", "\n").trim_start()
  scenarios.run(main.main, autostart: false, () => {
    window = Window()
    for cells in steps {
      window.press_until(keys_in(cells[2]), between(cells[3], "`", "`"))
    }

    expect window.quit() == 0 and read_file("may/booklet.txt") == Text(booklet)
  })
}
