// These tests run the real main on a fake terminal. Time is simulated, so waiting takes no time.
import file_details
import sockets { FakeSignals }
import system { FakeDisk, FakeEnv, FakeLog, FakeStdin, FakeStdout }
import unix { FakeTerminal }
import ./desk { alt, back_tab, backspace, ctrl_c, ctrl_l, escape }

with Env = FakeEnv { vars: Map(), arguments: ["may"] },
  Fs, Disk, FileInfo, FileControl = FakeDisk.new(),
  Log = FakeLog.new(),
  Signals = FakeSignals.new(),
  Stdin = FakeStdin { input: [], stays_open: true },
  Stdout, Console = FakeStdout.new(),
  Terminal = FakeTerminal.new()

fn saved_meeting() -> Meeting { storage.load(storage.reserve("may")) }
fn saved_names() -> List<Text> { saved_meeting().members.map(member => "{member.name}") }

test "q quits, and the terminal is put back" {
  // If the q were lost, the program would rightly keep running.
  run_as_written()
  Stdin.after(1s, "aAnn\r\r")
  Stdin.after(2s, "q")
  expect main() == 0 and Terminal.mode is :normal
  expect Stdout.out.contains("Ann")
}

test "Ctrl-C isn't a success" {
  run_as_written()
  Stdin.after(1s, ctrl_c)
  expect main() == 130
}

test "Ctrl-C still quits within an entry, and Ctrl-L doesn't spoil one" {
  run_as_written()
  Stdin.after(1s, "aAnn\r\r\tafrog\r\rs\t1{ctrl_l}o1{ctrl_c}")
  expect main() == 130 and saved_meeting().entered_pick(0, 0) == :ordinary
}

test "the terminal is put back after SIGTERM" {
  run_as_written()  // If the signal were lost, the program would rightly keep running.
  Signals.after(1s, :term)
  _ = main()
  expect Terminal.mode is :normal and Signals.exit_signal == :term
}

test "it says so if there's no terminal" {
  Terminal.attached = false
  expect main() == 1 and Log.lines.any(line => line.contains("can't use the terminal"))
}

test "it has to be given a folder" {
  Env.arguments = []
  expect main() == 2
}

test "a plain file can't be the folder" {
  run_as_written()
  Fs.files["may"] = []
  expect main() == 1 and Log.lines.any(line => line.contains("can't use the folder"))
}

test "a meeting carries on where it was left" {
  run_as_written()
  Stdin.after(1s, "aAnn\r\rq")
  expect main() == 0
  Stdin.after(1s, "aBen\r\rq")
  expect main() == 0 and saved_names() == ["Ann", "Ben"]
}

test "a meeting that can't be saved says so, and is printed at the end" {
  run_as_written()
  Fs.free_bytes = 0
  Stdin.after(1s, "aAnn\r\r")
  Stdin.after(5s, "q")
  expect main() == 1
  expect Stdout.out.contains("NOT SAVED") and Stdout.out.contains(`"name":"Ann"`)
}

test "a file that's damaged, or that breaks the rules, is left alone" {
  run_as_written()
  contents = each(
    "shopping list",
    `{"from_a_later_version":1}`,
    `{"members":[{"name":" "}]}`,
    `{"members":[{"name":"Ann","picks":[[0,"special"]]}],"is_shuffled":true}`,
    `{"poems":[{"text":"frog","author":{"member":0}}],"is_shuffled":true}`,
    `{"members":[{"name":"Ann","picks":[[0,"special"],[1,"special"]]}],"poems":[{"text":"a"},{"text":"b"}],"is_shuffled":true}`,
    "",
    `{"is_shuffled":true}`,
    `{"members":[{"name":"Ann"},{"name":"Ann"}]}`,
    `{"members":[{"name":"Ann"},{"name":"Ben"},{"name":" ANN"}]}`,
    `{"members":[{"name":"Ann"}],"members":[]}`,
    `{"members":[{"name":"Ann","turns":[[1,"spoke"]]}],"poems":[{"text":"a"}],"is_shuffled":true}`,
    `{"members":[{"name":"Ann","turns":[[0,"spoke"]]}],"poems":[{"text":"a"}]}`,
    `{"members":[{"name":"Ann","picks":[[0,"special"],[0,"ordinary"]]}],"poems":[{"text":"a"}],"is_shuffled":true}`,
  )
  Stdin.after(1s, "q")
  Fs.files["may/meeting.json"] = copy contents.bytes
  expect main() == 1 and Log.lines.any(line => line.contains("can't read meeting.json"))
  expect Fs.files["may/meeting.json"] == contents
}

test "a file that already has twins still opens, and they can be told apart" {
  run_as_written()
  contents =
    `{"members":[{"name":"Ann Lee"},{"name":"Ann  Lee"}],"poems":[{"text":"a"},{"text":"a"}]}`
  Fs.files["may/meeting.json"] = copy contents.bytes
  Stdin.after(1s, "eb\r{back_tab}aBen\r\rq")
  expect main() == 0 and saved_names() == ["Ann Lee", "Ann  Lee", "Ben"]
  expect saved_meeting().poems.map(poem => "{poem.text}") == ["ab", "a"]
}

test "a file that can't be read isn't taken for a new meeting" {
  run_as_written()
  Fs.files["may/meeting.json/in the way"] = []
  Stdin.after(1s, "q")
  expect main() == 1 and Log.lines.any(line => line.contains("can't read meeting.json"))
}

test "a new meeting that's left empty writes no file" {
  run_as_written()
  Stdin.after(1s, "q")
  expect main() == 0 and not Fs.files.has("may/meeting.json")
}

test "meeting.json may link to a file in the folder, but a paper isn't written through a link" {
  run_as_written()
  Fs.files["may/kept/today.json"] = copy `{"members":[{"name":"Ann"}]}`.bytes
  file_details.make_symlink("kept/today.json", "may/meeting.json")
  file_details.make_symlink("kept/today.json", "may/sheet.txt")
  Stdin.after(1s, "\tafrog\r\rsw")
  Stdin.after(2s, "q")
  expect main() == 0 and saved_names() == ["Ann"] and Stdout.out.contains("Can't write")
  expect Fs.files["may/kept/today.json"].contains("frog")
}

test "meeting.json can't link out of the folder, and the link and its file are left alone" {
  run_as_written()
  contents = `{"members":[{"name":"Ann"}]}`
  Fs.files["kept.json"] = copy contents.bytes
  io.make_folders("may")
  file_details.make_symlink("../kept.json", "may/meeting.json")
  Stdin.after(1s, "aBen\r\rq")
  expect main() == 1 and Log.lines.any(line => line.contains("can't read meeting.json"))
  expect file_details.link_target("may/meeting.json") == "../kept.json"
  expect Fs.files["kept.json"] == contents
}

test "a whole meeting leaves a sheet and a booklet" {
  run_as_written()
  Stdin.after(1s, "aAnn\rBen\r\r\taold pond / a frog\r\rsw\t1s\r1o\tssrAnn\r\twq")
  expect main() == 0
  expect Fs.files["may/sheet.txt"].ends_with("1. old pond / a frog\n")
  expect Fs.files["may/booklet.txt"].ends_with(
    "No. 1, 1 point\n\n    old pond\n    a frog\n        — Ann\n\nPicked by Ben\n"
  )
}

test "it says so if the sheet can't be written" {
  run_as_written()
  Fs.files["may/sheet.txt/in the way"] = []
  Stdin.after(1s, "\tafrog\r\rsw")
  Stdin.after(2s, "q")
  expect main() == 0 and Stdout.out.contains("Can't write") and not Stdout.out.contains("Wrote")
}

test "Alt-Backspace in a dialog deletes a word, and what's typed next isn't taken for commands" {
  run_as_written()
  Stdin.after(1s, "\tafrog\rold pnod{alt(backspace)}pond / six crows\r\r")
  Stdin.after(2s, ctrl_c)
  expect main() == 130
  circle = saved_meeting()
  expect circle.poems.map(poem => "{poem.text}") == ["frog", "old pond / six crows"]
  expect not circle.is_shuffled
}

// Each of these opens a dialog, once there's a member and a shuffled poem.
const dialogs = ["a", "e", "t", "o", "u", "\te", "\tr", "\trya", "\t\toc", "\t\t\tr", "\t\t\tst"]

test "Esc closes any dialog, and no key with Alt does" {
  run_as_written()
  key = each("abcdefghijklmnopqrstuvwxyz09{backspace}".char_list().map(char => "{char}") + [""])
  Stdin.after(1s, "aAnn\r\r\tafrog\r\rs{back_tab}{each(dialogs)}")
  Stdin.after(2s, if key == "" { escape } else { alt(key) })

  // A q quits unless a dialog is open, and Ctrl-C ends the program even then.
  Stdin.after(3s, "q")
  Stdin.after(4s, ctrl_c)
  expect main() == if key == "" { 0 } else { 130 }
}
