// These tests run several copies of the real main on a simulated machine.
import io
import json
import tasks
import extra/tui
import server/scenarios {
  DiskFault, HostProcess, becomes_true, main_host, power_loss, read_file, remove_file,
  set_disk_fault, start_command, write_file,
}
import ./desk { back_tab, ctrl_c, down, home, paste, right, up }
import ./main
import ./meeting { Meeting }
import ./samples { ann_ben_and_cho, two_anns_and_ben }

pub fn screen(program: HostProcess) -> Text {
  var pane = tui.Pane.new(80, 24, 0)
  _ = pane.push(program.terminal_output().bytes)
  pane.frame(0).text()
}

// Types the keys, and waits for the screen to show the text.
fn press(program: HostProcess, keys: Str, expected: Str) {
  program.type_text(keys)
  expect becomes_true(5s, () => screen(program).contains(expected))
}

pub fn start() -> HostProcess {
  program = start_command("may", has_terminal: true)
  press(program, "", "Members")
  program
}

test "what the screen has shown survives a kill" with scenarios {
  scenarios.run(main.main, autostart: false, () => {
    first = start()
    press(first, "aAnn\r", "Members (1)")
    first.signal(:kill)
    _ = first.wait_for_exit(1s)
    press(start(), "", "Ann")
  })
}

test "a turn that was taken back stays so after a kill" with scenarios {
  scenarios.run(main.main, autostart: false, () => {
    write_file("may/meeting.json", json.encode(two_anns_and_ben()))
    first = start()
    press(first, "\ts{back_tab}5s\r5s\t", "Not yet heard (2)")
    press(first, "t\r", "Not yet heard (3)")
    first.signal(:kill)
    _ = first.wait_for_exit(1s)
    second = start()
    press(second, "\t", "No. 5, 4 points")
    expect screen(second).contains("Invite Ann Ito")
  })
}

test "an absent member stays so after a kill" with scenarios {
  scenarios.run(main.main, autostart: false, () => {
    write_file("may/meeting.json", json.encode(ann_ben_and_cho()))
    first = start()
    press(first, "5o\r5o\r5o{back_tab}{back_tab}{up}m", "m present")
    press(first, "\t\t\tss", "Everyone has had a turn")
    first.signal(:kill)
    _ = first.wait_for_exit(1s)
    second = start()
    press(second, "", "Everyone has had a turn")
    press(second, "\t\t{down}", "m present")
    press(second, "m\t\t\t", "Invite Ben")
    expect screen(second).contains("No. 5, 3 points")
  })
}

test "claims follow their members through a removal, a new name and a kill" with scenarios {
  scenarios.run(main.main, autostart: false, () => {
    write_file("may/meeting.json", json.encode(ann_ben_and_cho()))
    first = start()
    press(first, paste("From Ann Ito\nMine 2\nFrom Cho\nMine 4"), "Entered the message")
    press(first, "{back_tab}{back_tab}{home}x", "Members (2)")
    press(first, "{down}e Lin\rm", "m present")
    first.signal(:kill)
    _ = first.wait_for_exit(1s)
    second = start()
    press(second, "\t{right}run\r", "— (unclaimed)")
    expect screen(second).contains("No. 2, 0 points")
    press(second, "{right}{right}run\r", "— Cho Lin")
    expect screen(second).contains("No. 4, 0 points")
  })
}

test "a second window on the same meeting is refused" with scenarios {
  scenarios.run(main.main, autostart: false, () => {
    first = start()
    second = start_command("may", has_terminal: true)
    expect second.wait_for_exit(1s) == 1
    expect (second.stderr() + second.terminal_output()).contains("open in another window")
    press(first, "aAnn\r", "Members (1)")
  })
}

test "a save is tried again once the disk has room" with scenarios {
  scenarios.run(main.main, autostart: false, () => {
    first = start()
    main_host().edit_disk(disk => disk.free_bytes = 0)
    press(first, "aAnn\r", "NOT SAVED")
    main_host().edit_disk(disk => disk.free_bytes = 1 << 20)
    expect becomes_true(5s, () => not screen(first).contains("NOT SAVED"))

    first.signal(:kill)
    _ = first.wait_for_exit(1s)
    press(start(), "", "Ann")
  })
}

type Ending = quit | ctrl_c | term | hangup | closed_input | closed_terminal

fn end(program: HostProcess, ending: Ending) {
  match ending {
    :quit => program.type_text("q")
    :ctrl_c => program.type_text(ctrl_c)
    :term => program.signal(:term)
    :hangup => program.signal(:hup)
    :closed_input => program.close_input()
    :closed_terminal => {
      program.close_output()
      program.close_input()
    }
  }
}

test "however the program ends, it tries a failed save once more" with scenarios {
  ending = each(Ending.all)
  scenarios.run(main.main, autostart: false, () => {
    first = start()
    main_host().edit_disk(disk => disk.free_bytes = 0)
    press(first, "aAnn\r\r", "NOT SAVED")
    main_host().edit_disk(disk => disk.free_bytes = 1 << 20)
    end(first, ending)
    expect first.wait_for_exit(1s) is not none
    press(start(), "", "Ann")
  })
}

// The keys of a short meeting, each with what the screen then shows and what the file then holds.
const changes: List<(Text, Text, Text)> = [
  ("aAnn\rBen\r\r", "Members (2)", `"name":"Ben"`),
  ("t, May\r", "Circle, May", `"title":"Haiku Circle, May"`),
  ("\tafrog\r\r", "Poems (1)", `"text":"frog"`),
  ("s", "1. frog", `"is_shuffled":true`),
  ("\ts", "★ 1", `"picks":[[0,"special"]]`),
  ("\ts", "Invite Ben", `"turns":[[0,"spoke"]]`),
  ("rBen\r", "— Ben", `"author":{"member":1}`),
  ("u", "— ?", `{"text":"frog"}`),
]

test "each kind of change survives a power cut, once the screen has shown it" with scenarios {
  last = each(0..changes.size)
  scenarios.run(main.main, autostart: false, () => {
    first = start()
    for (keys, shown, _) in changes[..=last] { press(first, keys, shown) }
    power_loss()
    expect (read_file("may/meeting.json") else "").contains(changes[last].2)
    _ = start()
  })
}

test "on a failing disk, a change is saved or the screen says that it isn't" with scenarios {
  fault = each(DiskFault.full, DiskFault.error, DiskFault.error_after(1), DiskFault.error_after(2))
  scenarios.run(main.main, autostart: false, () => {
    first = start()
    press(first, "aAnn\r", "Members (1)")
    set_disk_fault(fault)
    press(first, "Ben\rCho\r", "Members (3)")
    expect screen(first).contains("NOT SAVED")

    power_loss()
    set_disk_fault(:ok)
    press(start(), "", "Ann")
  })
}

fn saved_in(folder: Str) -> Meeting {
  json.decode_saved<Meeting>(read_file("{folder}/meeting.json") else panic("it's saved"))
}

fn rename(from: Path, to: Path) {
  main_host().run_function(() => io.rename(from, to) catch e { panic("{e}") })
}

fn quit(program: HostProcess) -> Int? {
  program.type_text("q")
  program.wait_for_exit(1s)
}

test "a run follows its folder, and leaves a new meeting of the same name alone" with scenarios {
  scenarios.run(main.main, autostart: false, () => {
    write_file("may/meeting.json", json.encode(ann_ben_and_cho()))
    first = start()
    rename("may", "may.old")
    second = start()
    press(second, "aDev\r\r\tafrog\r\rsw", "Wrote sheet.txt")
    (theirs, sheet) = (saved_in("may"), read_file("may/sheet.txt"))

    press(first, "5o{back_tab}w", "Wrote sheet.txt")
    expect quit(first) == 0 and quit(second) == 0
    expect saved_in("may") == theirs and read_file("may/sheet.txt") == sheet
    expect saved_in("may.old").entered_pick(4, 0) == :ordinary
    expect (read_file("may.old/sheet.txt") else "").contains("12. poem 12")
  })
}

test "a run leaves a copy of its folder alone" with scenarios {
  scenarios.run(main.main, autostart: false, () => {
    write_file("may/meeting.json", json.encode(ann_ben_and_cho()))
    first = start()
    rename("may", "may.old")
    write_file("may/meeting.json", json.encode(saved_in("may.old")))
    second = start()
    press(second, "\r7o", "Ben:  ○ 7")
    press(first, "5o", "Ann Ito:  ○ 5")
    expect quit(first) == 0 and quit(second) == 0
    expect saved_in("may").members.map(member => member.picks.keys()) == [[], [6], []]
    expect saved_in("may.old").members.map(member => member.picks.keys()) == [[4], [], []]
  })
}

test "however the program ends, it writes a deleted meeting.json again" with scenarios {
  ending = each(Ending.all)
  scenarios.run(main.main, autostart: false, () => {
    var circle = ann_ben_and_cho()
    write_file("may/meeting.json", json.encode(circle))
    first = start()
    press(first, "5o", "Ann Ito:  ○ 5")
    remove_file("may/meeting.json")
    end(first, ending)
    expect first.wait_for_exit(1s) is some(code) and (code == 0 or ending != :quit)
    circle.set_pick(4, 0, :ordinary)
    expect saved_in("may") == circle
    press(start(), "", "12 poem 12")
  })
}

type Event = change | write_sheet | move_folder | delete_folder | delete_file | start_another
type Events = List<Event> where it.size <= 6

fn files_in_may() -> List<Text?> { [read_file("may/meeting.json"), read_file("may/sheet.txt")] }

test "whatever happens to its folder, a run keeps or prints its meeting, and harms no other" (
  events: Events,
) with scenarios {
  scenarios.run(main.main, autostart: false, () => {
    var circle = ann_ben_and_cho()
    write_file("may/meeting.json", json.encode(circle))
    first = start()
    press(first, back_tab, "Poems (12)")

    // These are the name that the first run's folder has now, and what another has left in may.
    var ours: Text? = "may", theirs: List<Text?> = [none, none]
    for step, event in events {
      match event {
        :change => {
          first.type_text("e!\r")
          circle.correct_poem(0, "{circle.poems[0].text}!")
        }
        :write_sheet => first.type_text("w")
        :move_folder => if ours is some(name) {
          rename("./{name}", "./moved{step}")
          ours = "moved{step}"
        }
        :delete_folder => if ours.take() is some(name) {
          main_host().run_function(() => io.remove_tree("./{name}") catch e { panic("{e}") })
        }
        :delete_file => if ours is some(name) and read_file("{name}/meeting.json") is not none {
          remove_file("{name}/meeting.json")
        }
        :start_another => if ours != "may" and theirs[0] is none {
          second = start()
          press(second, "\tafrog\r\rsw", "Wrote sheet.txt")
          expect quit(second) == 0
          theirs = files_in_may()
        }
      }

      _ = tasks.sleep(1s)
    }

    code = quit(first)
    expect ours == "may" or files_in_may() == theirs
    if ours is some(name) {
      expect code == 0 and saved_in(name) == circle
    } else {
      expect code == 1 and first.terminal_output().contains(json.encode(circle))
    }
  })
}
