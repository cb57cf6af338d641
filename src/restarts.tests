// These tests run whole copies of the program on a simulated machine.
import tasks
import extra/tui
import server/scenarios { HostProcess, becomes_true, main_host, start_command }
import ./main as program

fn shows(process: HostProcess, text: Str) -> Bool {
  becomes_true(2s, () => {
    var pane = tui.Pane.new(80, 24, 0)
    _ = pane.push(process.terminal_output().bytes)
    pane.frame(0).text().contains(text)
  })
}

fn open_board(expected: Str) -> HostProcess {
  process = start_command("home --sample", has_terminal: true)
  expect shows(process, expected)
  process
}

const claim_a_chore = " \x1b[C "

test "a second copy is kept out, and a change outlives a kill" with scenarios {
  scenarios.run(program.main, autostart: false, () => {
    first = open_board("2 chores")
    second = start_command("home")
    expect second.wait_for_exit(5s) == 1 and second.stderr().contains("already open")

    first.type_text(claim_a_chore)
    _ = tasks.sleep(1s)
    first.signal(:kill)
    _ = first.wait_for_exit(1s)
    _ = open_board("1 chore ")
  })
}

test "a change that met a full disk is saved once there's room" with scenarios {
  scenarios.run(program.main, autostart: false, () => {
    process = open_board("2 chores")
    _ = tasks.sleep(1s)
    main_host().edit_disk(disk => disk.free_bytes = 0)
    process.type_text(claim_a_chore)
    expect shows(process, "Not saved")

    main_host().edit_disk(disk => disk.free_bytes = 1 << 20)
    _ = tasks.sleep(1s)
    process.signal(:kill)
    _ = process.wait_for_exit(1s)
    _ = open_board("1 chore ")
  })
}

test "a change outlives a program that's stopped straight after it" with scenarios {
  scenarios.run(program.main, autostart: false, () => {
    process = open_board("2 chores")
    _ = tasks.sleep(1s)
    process.type_text(claim_a_chore)
    _ = tasks.sleep(20ms)
    process.signal(:kill)
    _ = process.wait_for_exit(1s)
    _ = open_board("1 chore ")
  })
}
