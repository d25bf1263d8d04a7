// Runs the real main on a simulated machine, and checks when it says that a paper is out of date.
import json
import server/scenarios { main_host, read_file, write_file }
import ./app { Page }
import ./desk { ctrl_u, down, escape, home, left, paste, right }
import ./main
import ./meeting { Meeting }
import ./papers { Paper }
import ./samples { ann_ben_and_cho, two_anns_and_ben }
import ./window { Window, saved_in }

// Goes to the page and types the keys, and closes any dialog that's left open.
fn Window.on(self, page: Page, keys: Str) {
  while not @screen().contains("Picks allowed") { @press("\t") }
  @press("\t".repeat(Int(page)) + keys + escape)
}

// Returns the papers that are said to be out of date, which have to be the same on every page.
fn Window.warnings(self) -> List<Paper> {
  var seen = List<List<Paper>>()
  for _ in Page.all {
    shown = @screen()
    seen.push(Paper.all.filter(paper => shown.contains("{paper.name}.txt is out of date")))
    @press("\t")
  }

  expect seen.all(each => each == seen[0])
  seen[0]
}

test "the sheet is out of date from a reopening until it's written again" with scenarios {
  scenarios.run(main.main, autostart: false, () => {
    var window = Window.on_meeting(two_anns_and_ben())
    window.on(:poems, "w")
    written = read_file("may/sheet.txt")
    expect written is not none and window.warnings() == []
    for keys in ["ry", "afrog\r\r", "s"] {
      window.on(:poems, keys)
      expect window.warnings() == [:sheet]
      window.kill_and_restart()
      expect window.warnings() == [:sheet] and read_file("may/sheet.txt") == written
    }

    window.on(:poems, "w")
    expect window.warnings() == []
    window.on(:poems, "e!\r")
    expect window.warnings() == [:sheet]
    window.press("u")
    expect window.warnings() == []
    window.on(:picks, "3o")
    expect window.warnings() == []
  })
}

test "the booklet is out of date from a corrected reveal until it's written again" with scenarios {
  scenarios.run(main.main, autostart: false, () => {
    var window = Window.on_meeting(two_anns_and_ben())
    window.on(:discussion, "rBen\r")
    expect window.warnings() == []
    window.on(:booklet, "w")
    expect window.warnings() == []

    // The page opens at No. 2, and Left goes back to No. 1.
    window.on(:discussion, "{left}b")
    expect window.warnings() == [:booklet]
    window.on(:discussion, "rAnn{down}{down}\r")
    expect window.warnings() == [:booklet]
    window.on(:booklet, "w")
    expect window.warnings() == []
    expect (read_file("may/booklet.txt") else "").contains("— Ann Lee")
  })
}

test "the booklet is out of date while a remark that it prints has changed" with scenarios {
  scenarios.run(main.main, autostart: false, () => {
    var window = Window.on_meeting(ann_ben_and_cho())
    window.on(:picks, "7o{paste("From Cho\n7o: So quiet.\nFrom Ben\n7s: Heard, not seen.")}")
    window.on(:members, "{home}{down}m")
    window.on(:discussion, "rBen\r")
    window.on(:booklet, "w")
    written = read_file("may/booklet.txt") else panic("it's written")
    expect written.contains("\n\nPicked by Ann Ito, Cho\nCho: So quiet.\n\n11 poems are")
    expect not written.contains("Heard")

    window.on(:picks, paste("From Cho\n8o"))
    expect window.screen().contains("pick on No. 7") and window.warnings() == []
    window.on(:picks, paste("From Cho\n7o: So very quiet.\n8o"))
    expect window.warnings() == [:booklet]
    window.on(:picks, "{right}{right}7c{ctrl_u}So quiet.\r")
    expect window.warnings() == []

    window.kill_and_restart()
    expect window.warnings() == []
    window.on(:picks, "{right}{right}7")
    window.press("c")
    expect window.screen().contains("So quiet.")
  })
}

// The release before remarks and absences wrote these files.
test "an older meeting has no remarks or absences, and its papers are still up to date"
    with scenarios {
  scenarios.run(main.main, autostart: false, () => {
    saved = `{"title":"Haiku Circle","allowance":{"ordinary":4,"special":1},"members":[{"name":"Ann","picks":[[0,"special"]],"turns":[[0,"spoke"]]},{"name":"Ben","picks":[[0,"ordinary"]],"turns":[]}],"poems":[{"text":"frog","author":{"member":0}}],"is_shuffled":true}`
    write_file("may/meeting.json", saved)
    write_file("may/sheet.txt", "Haiku Circle\n\nYour picks: 4 ordinary, 1 special.\n\n1. frog\n")
    write_file(
      "may/booklet.txt",
      "Haiku Circle\n\n{"-".repeat(40)}\nNo. 1, 1 point\n\n    frog\n        — Ann\n\nPicked by Ben\n",
    )
    window = Window()
    expect window.screen().contains("Picked by Ben") and window.warnings() == []
    members = json.decode_saved<Meeting>(saved).members
    expect members.all(member => not member.is_absent and member.remarks.is_empty())
  })
}

// The release before claims wrote these files.
test "an older meeting has no claims, and its papers are still up to date" with scenarios {
  scenarios.run(main.main, autostart: false, () => {
    write_file(
      "may/meeting.json",
      `{"title":"Haiku Circle","allowance":{"ordinary":4,"special":1},"members":[{"name":"Ann","picks":[[0,"ordinary"]],"remarks":[[0,"Fine."]],"turns":[],"is_absent":false},{"name":"Ben","picks":[],"remarks":[],"turns":[],"is_absent":true}],"poems":[{"text":"frog","author":{"member":1}},{"text":"moon"}],"is_shuffled":true}`,
    )
    write_file(
      "may/sheet.txt",
      "Haiku Circle\n\nYour picks: 4 ordinary, 1 special.\n\n1. frog\n2. moon\n",
    )
    write_file(
      "may/booklet.txt",
      "Haiku Circle\n\n{"-".repeat(40)}\nNo. 1, 1 point\n\n    frog\n        — Ben\n\nPicked by Ann\nAnn: Fine.\n\n1 poem is still to be revealed.\n",
    )
    window = Window()
    expect window.warnings() == []
    window.on(:discussion, "run\r")
    expect window.screen().contains("— (unclaimed)")
  })
}

test "a claim on a revealed poem dates the booklet only once it's revealed again" with scenarios {
  scenarios.run(main.main, autostart: false, () => {
    window = Window.on_meeting(ann_ben_and_cho())
    window.on(:discussion, "{right}{right}{right}run\r\tw")
    window.on(:picks, paste("From Ben\nMine 4"))
    expect not window.screen().contains("failed") and window.warnings() == []
    window.on(:discussion, "{right}{right}{right}")
    expect window.screen().contains("— (unclaimed)")
    window.press("brun\r")
    expect window.screen().contains("— Ben") and window.warnings() == [:booklet]
  })
}

test "a w that fails doesn't end the warning" with scenarios {
  scenarios.run(main.main, autostart: false, () => {
    window = Window.on_meeting(two_anns_and_ben())
    window.on(:poems, "we!\r")
    main_host().edit_disk(disk => disk.free_bytes = 0)
    window.on(:poems, "w")
    expect window.warnings() == [:sheet]
  })
}

// Between them, these make every kind of change, undo one, and write each paper.
const actions: List<(Page, Text)> = [
  (:members, "t!\r"),
  (:members, "o5\r"),
  (:members, "aCho\r"),
  (:members, "e!\r"),
  (:members, "x"),
  (:members, "m"),
  (:poems, "ry"),
  (:poems, "afrog\r"),
  (:poems, "{paste("moon\n\nsnow")}\r"),
  (:poems, "e!\r"),
  (:poems, "x"),
  (:poems, "s"),
  (:poems, "w"),
  (:picks, "2o"),
  (:picks, "2oc!\r"),
  (:picks, paste("From Ben\n2s: Fine.")),
  (:picks, paste("From Ben\nMine 1 2")),
  (:discussion, "s"),
  (:discussion, "t\r"),
  (:discussion, "r{down}\r"),
  (:discussion, "run\r"),
  (:discussion, "{left}b"),
  (:booklet, "w"),
  (:booklet, "uy"),
]

type Step = act(u8) | restart | overwrite_and_restart(Paper)
type Steps = List<Step> where it.size <= 12

fn contents(paper: Paper) -> Text? { read_file("may/{paper.name}.txt") }

fn Window.take_step(edit self, step: Step) {
  match step {
    :act(choice) => {
      (page, keys) = actions[choice % actions.size]
      before = Paper.all.map(paper => contents(paper))
      @on(page, keys)
      expect keys == "w" or Paper.all.map(paper => contents(paper)) == before
    }
    :restart => @kill_and_restart()
    :overwrite_and_restart(paper) => {
      write_file("may/{paper.name}.txt", "shopping list")
      @kill_and_restart()
    }
  }

  circle = saved_in("may")
  expect @warnings() == Paper.all.filter(paper => {
    fresh: Text? = paper.text(circle) catch _ { none }
    contents(paper) is not none and contents(paper) != fresh
  })
}

test "after any change and its undo, the warnings name just the files that w would change"
    with scenarios {
  choice = each(0..actions.size)
  has_booklet = each(false, true)
  scenarios.run(main.main, autostart: false, () => {
    var window = Window.on_meeting(two_anns_and_ben())
    window.on(:poems, "w")
    if has_booklet { window.on(:discussion, "r{down}\r\tw") }
    for step in [Step.act(u8(choice)), :act(u8(actions.size - 1)), :restart] {
      window.take_step(step)
    }
  })
}

test "so they do after any changes, restarts and edits from outside" (steps: Steps) with scenarios {
  scenarios.run(main.main, autostart: false, () => {
    var window = Window.on_meeting(two_anns_and_ben())
    for step in steps { window.take_step(step) }
  })
}
