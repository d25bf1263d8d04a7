// These tests run several copies of the real main on a simulated machine.
import json
import extra/tui
import server/scenarios {
  DiskFault, HostProcess, becomes_true, main_host, power_loss, read_file, set_disk_fault,
  start_command, write_file,
}
import ./desk { back_tab, down, home, paste, right }
import ./main
import ./samples { ann_ben_and_cho, twelve_poems }

pub fn screen(program: HostProcess) -> Text {
  var pane = tui.Pane.new(80, 24, 0)
  _ = pane.push(program.terminal_output().bytes)
  pane.frame(0).text()
}

// Types the keys, and waits for the screen to show the text.
fn press(program: HostProcess, keys: Str, expected: Str) {
  program.type_text(keys)
  expect becomes_true(5s, () => screen(program).contains(expected))
}

pub fn start() -> HostProcess {
  program = start_command("may", has_terminal: true)
  press(program, "", "Members")
  program
}

test "what the screen has shown survives a kill" with scenarios {
  scenarios.run(main.main, autostart: false, () => {
    first = start()
    press(first, "aAnn\r", "Members (1)")
    first.signal(:kill)
    _ = first.wait_for_exit(1s)
    press(start(), "", "Ann")
  })
}

test "a turn that was taken back stays so after a kill" with scenarios {
  scenarios.run(main.main, autostart: false, () => {
    write_file("may/meeting.json", json.encode(twelve_poems()))
    first = start()
    press(first, "\ts\x1b[Z5s\r5s\t", "Not yet heard (2)")
    press(first, "t\r", "Not yet heard (3)")
    first.signal(:kill)
    _ = first.wait_for_exit(1s)
    second = start()
    press(second, "\t", "No. 5, 4 points")
    expect screen(second).contains("Invite Ann Ito")
  })
}

test "an absent member stays so after a kill" with scenarios {
  scenarios.run(main.main, autostart: false, () => {
    write_file("may/meeting.json", json.encode(ann_ben_and_cho()))
    first = start()
    press(first, "5o\r5o\r5o\x1b[Z\x1b[Z\x1b[Am", "m present")
    press(first, "\t\t\tss", "Everyone has had a turn")
    first.signal(:kill)
    _ = first.wait_for_exit(1s)
    second = start()
    press(second, "", "Everyone has had a turn")
    press(second, "\t\t\x1b[B", "m present")
    press(second, "m\t\t\t", "Invite Ben")
    expect screen(second).contains("No. 5, 3 points")
  })
}

test "claims follow their members through a removal, a new name and a kill" with scenarios {
  scenarios.run(main.main, autostart: false, () => {
    write_file("may/meeting.json", json.encode(ann_ben_and_cho()))
    first = start()
    press(first, paste("From Ann Ito\nMine 2\nFrom Cho\nMine 4"), "Entered the message")
    press(first, "{back_tab}{back_tab}{home}x", "Members (2)")
    press(first, "{down}e Lin\rm", "m present")
    first.signal(:kill)
    _ = first.wait_for_exit(1s)
    second = start()
    press(second, "\t{right}run\r", "— (unclaimed)")
    expect screen(second).contains("No. 2, 0 points")
    press(second, "{right}{right}run\r", "— Cho Lin")
    expect screen(second).contains("No. 4, 0 points")
  })
}

test "a second window on the same meeting is refused" with scenarios {
  scenarios.run(main.main, autostart: false, () => {
    first = start()
    second = start_command("may", has_terminal: true)
    expect second.wait_for_exit(1s) == 1
    expect (second.stderr() + second.terminal_output()).contains("open in another window")
    press(first, "aAnn\r", "Members (1)")
  })
}

test "a save is tried again once the disk has room" with scenarios {
  scenarios.run(main.main, autostart: false, () => {
    first = start()
    main_host().edit_disk(disk => disk.free_bytes = 0)
    press(first, "aAnn\r", "NOT SAVED")
    main_host().edit_disk(disk => disk.free_bytes = 1 << 20)
    expect becomes_true(5s, () => not screen(first).contains("NOT SAVED"))

    first.signal(:kill)
    _ = first.wait_for_exit(1s)
    press(start(), "", "Ann")
  })
}

type Ending = quit | ctrl_c | term | hangup | closed_input | closed_terminal

fn end(program: HostProcess, ending: Ending) {
  match ending {
    :quit => program.type_text("q")
    :ctrl_c => program.type_text("\x03")
    :term => program.signal(:term)
    :hangup => program.signal(:hup)
    :closed_input => program.close_input()
    :closed_terminal => {
      program.close_output()
      program.close_input()
    }
  }
}

test "however the program ends, it tries a failed save once more" with scenarios {
  ending = each(Ending.all)
  scenarios.run(main.main, autostart: false, () => {
    first = start()
    main_host().edit_disk(disk => disk.free_bytes = 0)
    press(first, "aAnn\r\r", "NOT SAVED")
    main_host().edit_disk(disk => disk.free_bytes = 1 << 20)
    end(first, ending)
    expect first.wait_for_exit(1s) is not none
    press(start(), "", "Ann")
  })
}

// The keys of a short meeting, each with what the screen then shows and what the file then holds.
const changes: List<(Text, Text, Text)> = [
  ("aAnn\rBen\r\r", "Members (2)", `"name":"Ben"`),
  ("t, May\r", "Circle, May", `"title":"Haiku Circle, May"`),
  ("\tafrog\r\r", "Poems (1)", `"text":"frog"`),
  ("s", "1. frog", `"is_shuffled":true`),
  ("\ts", "★ 1", `"picks":[[0,"special"]]`),
  ("\ts", "Invite Ben", `"turns":[[0,"spoke"]]`),
  ("rBen\r", "— Ben", `"author":{"member":1}`),
  ("u", "— ?", `{"text":"frog"}`),
]

test "each kind of change survives a power cut, once the screen has shown it" with scenarios {
  last = each(0..changes.size)
  scenarios.run(main.main, autostart: false, () => {
    first = start()
    for (keys, shown, _) in changes[..=last] { press(first, keys, shown) }
    power_loss()
    expect (read_file("may/meeting.json") else "").contains(changes[last].2)
    _ = start()
  })
}

test "on a failing disk, a change is saved or the screen says that it isn't" with scenarios {
  fault = each(DiskFault.full, DiskFault.error, DiskFault.error_after(1), DiskFault.error_after(2))
  scenarios.run(main.main, autostart: false, () => {
    first = start()
    press(first, "aAnn\r", "Members (1)")
    set_disk_fault(fault)
    press(first, "Ben\rCho\r", "Members (3)")
    expect screen(first).contains("NOT SAVED")

    power_loss()
    set_disk_fault(:ok)
    press(start(), "", "Ann")
  })
}
