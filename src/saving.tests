// These run whole copies of the program on a simulated machine.
import server/scenarios {
  HostProcess, becomes_true, main_host, read_file, remove_file, run_command, start_command, wait,
  write_file,
}
import extra/tui
import ./example
import ./job { Job }
import ./job_file
import ./main
import ./samples { ell, job_of, on_post, wall }

fn with_program(scene: fn()) {
  scenarios.run(main.main, autostart: false, files: [("list.txt", "coal, borax")], scene)
}

fn open(file: Str) -> HostProcess {
  process = start_command(file, has_terminal: true)
  expect becomes_true(1s, () => process.terminal_output().contains("quit"))
  process
}

fn saved_card() -> Text { run_command("gate.json --card").stdout }

test "a change is saved at once, so it outlives a kill" with scenarios {
  with_program(() => {
    first = open("gate.json")
    first.type_text("a45\rr\r70\r")
    expect becomes_true(100ms, () => read_file("gate.json") is not none)
    first.signal(:kill)

    second = open("gate.json")
    second.type_text("hq")
    expect second.wait_for_exit(1s) == 0
    expect saved_card().contains("300 mm  45° right") and saved_card().contains("end B  up")
  })
}

test "the springback is still there when the job is opened again" with scenarios {
  with_program(() => {
    first = open("gate.json")
    first.type_text("\r100\r\ra\r\r500\rs3\rq")
    expect first.wait_for_exit(1s) == 0
    card = saved_card()
    expect card.contains("Each pull includes 3° for springback.") and card.contains(" 93°")
    expect first.stdout().contains(card)
  })
}

test "of two copies that change one file at once, one saves and one prints its job" with scenarios {
  with_program(() => {
    copies = [open("gate.json"), open("gate.json")]
    for index, process in copies { process.type_text("a1{index}.5\r\r\rq") }
    codes = copies.map(process => process.wait_for_exit(10s) else panic("it didn't end"))
    expect codes.sorted() == [0, 1]
    for index, process in copies {
      expect saved_card().contains("1{index}.5°") == (codes[index] == 0)
      expect process.stdout().contains("\"angle\": 1{index}.5") == (codes[index] == 1)
    }
  })
}

test "a full disk is reported, and the save is tried again" with scenarios {
  with_program(() => {
    process = open("gate.json")
    main_host().edit_disk(disk => disk.free_bytes = 0)
    process.type_text("a\r\r\r")
    expect becomes_true(1s, () => process.terminal_output().contains("SAVED"))
    main_host().edit_disk(disk => disk.free_bytes = 1_000_000)
    expect becomes_true(5s, () => read_file("gate.json") is not none)
    process.type_text("q")
    expect process.wait_for_exit(1s) == 0
  })
}

fn screen_of(process: HostProcess) -> Text {
  var screen = tui.Pane.new(80, 24, 0)
  _ = screen.push(process.terminal_output())
  screen.frame(0).text()
}

test "a job round a real post has the same card when it's opened again" with scenarios {
  with_program(() => {
    write_file("gate.json", job_file.to_json(ell()))
    process = open("gate.json")
    for (keys, cut, mark) in [
      ("2o30\r1", "591.4", "80"),
      ("3h1", "591.4", "111.4"),
      ("2o0\r1", "600", "100"),
      ("u", "591.4", "111.4"),
    ] {
      process.type_text(keys)
      expect becomes_true(1s, () => saved_card().contains(" {mark} mm  90° left"))
      expect saved_card().contains("Cut {cut} mm")
      expect becomes_true(1s, () => screen_of(process).contains("{cut} mm of 10 mm bar"))
    }

    process.type_text("q")
    expect process.wait_for_exit(1s) == 0
    expect saved_card().lines().all(line => process.stdout().contains(line))
  })
}

test "a failed save stays in sight beside a suggestion and a notice" with scenarios {
  with_program(() => {
    var job = job_of(100, [(90, 500), (90, 100)])
    job.bench.obstacles.push(wall(:back, 450))
    write_file("gate.json", job_file.to_json(job))
    process = open("gate.json")
    write_file("gate.json", "coal, borax")
    for (keys, message) in [
      ("\x1b[Bh", "NOT SAVED: something else has changed the file"),
      ("s", "Every swing in this order is clear. Up and Down show each one."),
      ("\r", "NOT SAVED: something else has changed the file"),
      ("s", "Every step is already clear."),
    ] {
      process.type_text(keys)
      expect becomes_true(1s, () => screen_of(process).contains(message))
      expect screen_of(process).contains("NOT SAVED")
    }
  })
}

test "however it's stopped, a job that can't be saved is printed" with scenarios {
  stop = each("q", "\x03", "SIGTERM")
  with_program(() => {
    process = open("gate.json")
    main_host().edit_disk(disk => disk.free_bytes = 0)
    process.type_text("a12.5\r\r\r")
    expect becomes_true(1s, () => process.terminal_output().contains("SAVED"))
    if stop == "SIGTERM" { process.signal(:term) } else { process.type_text(stop) }
    expect process.wait_for_exit(10s) == if stop == "SIGTERM" { 143 } else { 1 }
    expect process.stdout().contains("\"angle\": 12.5")
      and not process.stdout().contains("SHOP CARD")
  })
}

test "however it's stopped, a save that failed gets a last try" with scenarios {
  (stop, exit_code) = each(("q", 0), ("\x03", 130), ("SIGTERM", 143))
  with_program(() => {
    process = open("gate.json")
    main_host().edit_disk(disk => disk.free_bytes = 0)
    process.type_text("a12.5\r\r\r")
    expect becomes_true(1s, () => process.terminal_output().contains("SAVED"))
    main_host().edit_disk(disk => disk.free_bytes = 1_000_000)
    if stop == "SIGTERM" { process.signal(:term) } else { process.type_text(stop) }
    expect process.wait_for_exit(1s) == exit_code and saved_card().contains("12.5° left")
  })
}

test "an undo and an accepted suggestion are saved, and a mere suggestion isn't" with scenarios {
  with_program(() => {
    write_file("gate.json", job_file.to_json(example.greek_key()))
    process = open("gate.json")
    process.type_text("s")
    expect becomes_true(1s, () => process.terminal_output().contains("Suggested"))
    expect saved_card().contains("1 BLOCKED")
    process.type_text("\r")
    expect becomes_true(1s, () => saved_card().contains("all clear"))
    process.type_text("u")
    expect becomes_true(1s, () => saved_card().contains("1 BLOCKED"))

    // The card is of her own order, even if she quits while another is shown.
    process.type_text("s")
    wait(1s)
    process.type_text("q")
    expect process.wait_for_exit(1s) == 0
      and process.stdout().contains("SHOP CARD: 6 bends, 0 flips, 1 BLOCKED")
  })
}

test "a file that isn't a job is left alone, and a missing one has no card" with scenarios {
  arguments = each("list.txt", "list.txt --card", "gate.json --card")
  with_program(() => {
    refusal = run_command(arguments)
    expect refusal.exit_code == 1 and refusal.stderr.contains("can't read the job")
    expect read_file("list.txt") == "coal, borax" and read_file("gate.json") is none
  })
}

fn ell_held_by_b() -> Job {
  var job = ell()
  job.hold(0, :b)
  job
}

// Opens the saved ell, holds its other end, and waits until that's saved.
fn open_and_change() -> HostProcess {
  write_file("gate.json", job_file.to_json(ell()))
  process = open("gate.json")
  process.type_text("h")
  expect becomes_true(1s, () => saved_card().contains("end B"))
  process
}

test "a changed job is printed at the end, if something else has replaced its file" with scenarios {
  other = each(job_file.to_json(example.greek_key()), job_file.to_json(ell()), "hi")
  with_program(() => {
    process = open_and_change()
    write_file("gate.json", other)
    process.type_text("q")
    expect process.wait_for_exit(1s) == 1 and read_file("gate.json") == other
    expect job_file.to_json(ell_held_by_b()).lines().all(line => process.stdout().contains(line))
    expect process.terminal_output().contains("something else has changed the file")
    expect not process.stdout().contains("SHOP CARD")
  })
}

test "a changed job is written again at the end, if its file is gone" with scenarios {
  with_program(() => {
    process = open_and_change()
    remove_file("gate.json")
    process.type_text("q")
    expect process.wait_for_exit(1s) == 0 and process.stdout().contains("SHOP CARD")
    expect read_file("gate.json") == "{job_file.to_json(ell_held_by_b())}\n"
  })
}

test "a run that changes nothing writes nothing, whatever has become of the file" with scenarios {
  other: Text? = each(none, "hi")
  with_program(() => {
    write_file("gate.json", job_file.to_json(ell()))
    process = open("gate.json")
    if other is some(text) { write_file("gate.json", text) } else { remove_file("gate.json") }
    process.type_text("q")
    expect process.wait_for_exit(1s) == 0 and process.stdout().contains("SHOP CARD")
    expect read_file("gate.json") == other
  })
}

test "a file that still holds the job needs no save at the end" with scenarios {
  with_program(() => {
    process = open_and_change()
    reformatted = job_file.to_json(ell_held_by_b()).replace("\n", "")
    write_file("gate.json", reformatted)
    main_host().edit_disk(disk => disk.free_bytes = 0)
    process.type_text("q")
    expect process.wait_for_exit(1s) == 0 and read_file("gate.json") == reformatted
  })
}

test "Ctrl-C keeps the change, and prints neither the card nor the job" with scenarios {
  with_program(() => {
    write_file("gate.json", job_file.to_json(on_post(30, ell())))
    process = open("gate.json")
    process.type_text("h\x03")
    expect process.wait_for_exit(1s) == 130
    expect not process.stdout().contains("SHOP CARD") and not process.stdout().contains("\"bar\"")
    expect read_file("gate.json") == "{job_file.to_json(on_post(30, ell_held_by_b()))}\n"
  })
}

type Event = change | change_on_full_disk | undo | write_words | write_other_job | put_back | delete
type Stop = quit | interrupt | terminate

test "whatever happens on the way, a changed job ends up in its file or printed" with scenarios {
  set_time_limit(120s)
  (events, stop) = ([each(Event.all), each(Event.all), each(Event.all)], each(Stop.all))
  with_program(() => {
    write_file("gate.json", job_file.to_json(ell()))
    process = open("gate.json")
    var changes = 0, has_changed = false, foreign: Text? = none
    for event in events {
      room = if event is :change_on_full_disk { 0 } else { 1_000_000 }
      main_host().edit_disk(disk => disk.free_bytes = room)
      match event {
        :change | :change_on_full_disk => {
          process.type_text("h")
          (changes, has_changed) = (changes + 1, true)
        }
        :undo => {
          process.type_text("u")
          changes = max(changes - 1, 0)
        }
        :write_words => foreign = "hi"
        :write_other_job => foreign = job_file.to_json(example.greek_key())
        :put_back => {
          foreign = none
          write_file("gate.json", job_file.to_json(ell()))
        }
        :delete => {
          foreign = none
          remove_file("gate.json")
        }
      }

      if event is :write_words | :write_other_job and foreign is some(text) {
        write_file("gate.json", text)
      }

      wait(100ms)
    }

    match stop {
      :quit => process.type_text("q")
      :interrupt => process.type_text("\x03")
      :terminate => process.signal(:term)
    }

    exit_code = process.wait_for_exit(10s) else panic("it didn't end")
    mine = job_file.to_json(if changes % 2 == 0 { ell() } else { ell_held_by_b() })
    is_in_file = read_file("gate.json")?.trim() == mine
    is_printed = process.stdout().replace("\r", "").contains(mine)
    expect if has_changed { is_in_file or is_printed } else { not is_printed }
    expect (exit_code == 0) == (stop is :quit and not is_printed)
    if foreign is some(text) { expect read_file("gate.json") == text }
  })
}
