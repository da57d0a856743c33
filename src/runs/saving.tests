// Saving a game. saving_model.tests mixes these cases at random.
import file_details
import server/scenarios {
  CommandResult, HostProcess, check_all_or_nothing, main_host, read_file, run_command,
  start_command, write_file,
}
import ../game { Game }
import ./games { board_11, hexagon_after, own_board, own_moves, typed_with_save }
import ./tool { about_saving, not_saved, remove_file, reply_to, reports_in, transcript, with_tool }

// What's written, and when.

test "a saved file has the seats, the starting pegs and the moves that stand" with scenarios {
  with_tool(() => {
    run = run_command("--board 11 --blue easy", input: typed_with_save)
    expect run == CommandResult { stdout: transcript("saved") }
    expect read_file("My Game.txt")
      == board_11.replace("blue human", "blue easy") + "pull H\npull p\nshift D 4 5\npull q\n"
  })
}

test "--save saves from the start to the last move, without a word" with scenarios {
  with_tool(() => {
    expect run_command("--board 11 --blue human --save a") == run_command("--board 11 --blue human")
    expect read_file("a") == board_11

    options = "--board 7 --pegs 5 --red hard --blue easy"
    run = run_command("{options} --save b")
    expect run == run_command(options)
    expect read_file("b")?.lines().size == 3 + 10 + reports_in(run.stdout).size - 1
  })
}

test "a later save switches files, and may go back to an earlier one" with scenarios {
  with_tool(() => {
    _ = run_command("--board 11 --blue human --save a", input: "h\nsave b\np\nsave a\nundo\nq\n")
    expect read_file("a") == board_11 + "pull H\npull q\n"
    expect read_file("b") == board_11 + "pull H\npull p\n"
  })
}

test "a loosely written file is saved over tidily, and loads again" with scenarios {
  loose = "\u{feff}Red\thuman\r\nblue\t easy\r\nshifts 0\r\npeg\tp\t1\t3\r\npeg A 2 1\r\n"
    + "peg B 6 3\r\npeg C 2 5\r\npeg n 5 1\r\npeg o 5 5\r\npull A\r\npull p"
  with_tool(() => {
    write_file("loose", loose)
    expect run_command("--load loose", input: "save ./loose\nsave loose\nundo\nquit\n")
      == CommandResult { stdout: transcript("loose_saved") }
    expect read_file("loose") == hexagon_after(0).replace("blue human", "blue easy")
    expect run_command("--load loose") == CommandResult { stdout: transcript("loose_reloaded") }
  })
}

// Files that a save may not replace.

test "after a save that's refused or fails, the earlier saving goes on" with scenarios {
  (name, reply) = each(
    ("letter", "letter already exists."),
    ("./a", "./a already exists."),
    ("folder", "folder already exists."),
    ("locked/letter", "locked/letter already exists."),
    ("locked/new", "Can't save to locked/new."),
    ("nowhere/b", "Can't save to nowhere/b."),
    ("b\u{0}", "Can't save to b\u{0}."),
  )
  with_tool(() => {
    for path in ["letter", "folder/letter", "locked/letter"] { write_file(path, "Keep this.\n") }
    main_host().run_function(() => file_details.chmod("locked", 0o555))
    run = run_command("--board 11 --blue human --save a", input: "save {name}\nsave {name}\nh\n")
    expect run.exit_code == 0 and run.stdout.count("\n{reply}\nRed to move") == 2
    expect read_file("a") == board_11 + "pull H\n"
    expect read_file(each("letter", "locked/letter")) == "Keep this.\n"
  })
}

test "a --save that's refused or fails stops the game from starting" with scenarios {
  (name, reason) = each(("letter", "letter already exists."), ("no/b", "Can't save to no/b."))
  with_tool(() => {
    write_file("letter", "Keep this.\n")
    expect run_command("--save {name}")
      == CommandResult { exit_code: 2, stderr: "pull-a-peg: {reason}\n" }
    expect read_file("letter") == "Keep this.\n"
  })
}

test "loading saves nothing, but lets the file be saved by that very name" with scenarios {
  with_tool(() => {
    write_file("a", own_board)
    expect run_command("--load a", input: "a\nsave ./a\n").stdout.contains("./a already exists.")
    expect run_command("--load a --save ./a").stderr == "pull-a-peg: ./a already exists.\n"
    expect read_file("a") == own_board
    expect run_command("--load a", input: "a\nsave a\n").stdout.contains("\nSaving to a.\n")
    expect read_file("a") == own_board + "pull A\n"
  })
}

test "looking back with --turn doesn't erase the game" with scenarios {
  with_tool(() => {
    write_file("g", own_board + own_moves)
    run = run_command("--load g --turn 1 --save g", input: "quit\n")
    expect read_file("g") == own_board + own_moves
    expect run == CommandResult { exit_code: 2, stderr: "pull-a-peg: g already exists.\n" }
  })
}

test "after --turn, the game can be saved only elsewhere" with scenarios {
  game =
    board_11.replace("shifts 2\n", "shifts 2\nhold 4\n") + "shift G 7 3\npull n\npull I\npull o\n"
  with_tool(() => {
    write_file("g", game + "pull A\np\n")
    run = run_command("--load g --turn 5", input: "save g\nsave retry\npull G\nquit\n")
    expect about_saving(run.stdout) == ["g already exists.", "Saving to retry."]
    expect run.exit_code == 0 and run.stdout.contains("\nRed pulls G for 0.\n")
    expect read_file("g") == game + "pull A\np\n" and read_file("retry") == game + "pull G\n"
  })
}

const changed = "g has changed, and wasn't saved over.\n"

test "a letter that takes a save's place is left alone, until it's gone" with scenarios {
  with_tool(() => {
    process = start_command("--board 11 --blue human --save g")
    _ = reply_to(process, "h")
    write_file("g", "Keep this.\n")
    for line in ["p", "undo", "save g"] { expect reply_to(process, line).contains(changed) }
    expect reply_to(process, "save b").starts_with("Saving to b.\n")
    expect reply_to(process, "save g").starts_with(changed)
    expect read_file("g") == "Keep this.\n"

    remove_file("g")
    expect reply_to(process, "save g").starts_with("Saving to g.\n")
    expect read_file("g") == board_11 + "pull H\n"
  })
}

test "a folder that takes a save's place is left alone" with scenarios {
  with_tool(() => {
    process = start_command("--board 11 --blue human --save g")
    _ = reply_to(process, "moves")
    remove_file("g")
    write_file("g/letter", "Keep this.\n")
    expect reply_to(process, "h").contains(changed)
    expect read_file("g/letter") == "Keep this.\n"
  })
}

// Two runs that save to one file.

test "a move in one run doesn't erase the moves that another has saved" with scenarios {
  with_tool(() => {
    write_file("g", board_11)
    process = start_command("--load g --save g")
    _ = reply_to(process, "moves")
    expect run_command("--load g --save g", input: "h\nn\na\no\n").exit_code == 0
    reply = reply_to(process, "c")
    expect read_file("g") == board_11 + "pull H\npull n\npull A\npull o\n"
    expect reply.contains("11  12\n{changed}Blue to move")
  })
}

// The disk and the processes are sound here, so the answer is exact. The next test has the faults.
test "of two runs that save to one new name at once, just one gets it" with scenarios {
  with_tool(() => simulate(except: [:crash, :power_loss, :error], () => {
    write_file("own", own_board)
    runs = ["b", "a"].map(peg => start_command("--load own --save a", piped_input: peg))
    codes = runs.map(run => run.wait_for_exit(1m))
    expect codes == [0, 2] or codes == [2, 0]
    expect read_file("a") == own_board + if codes[0] == 0 { "pull B\n" } else { "pull A\n" }
  }))
}

test "of two runs that move in one saved game at once, just one saves over it" with scenarios {
  with_tool(() => {
    write_file("g", own_board)
    runs = [start_command("--load g --save g"), start_command("--load g --save g")]
    for run in runs { _ = reply_to(run, "moves") }
    simulate(except: [:crash, :power_loss, :error], () => {
      runs[0].type_text("a\nquit\n")
      runs[1].type_text("b\nquit\n")
      for run in runs { expect run.wait_for_exit(1m) is not none }
    })

    refused = runs.map(run => run.stdout().contains(changed))
    expect refused[0] != refused[1]
    expect read_file("g") == own_board + if refused[1] { "pull A\n" } else { "pull B\n" }
  })
}

// A disk that fails.

test "a failed rewrite says so after its move or undo, and the next tries again" with scenarios {
  with_tool(() => {
    process = start_command("--board 11 --blue human --save a")
    _ = reply_to(process, "h")
    main_host().edit_disk(disk => { disk.free_bytes = 0 })
    for line in ["p", "undo", "undo", "h"] {
      expect reply_to(process, line).contains("11  12\nCan't save to a.\n")
    }

    for line in ["z", "moves", "show", "peek p"] {
      expect not reply_to(process, line).contains("Can't save")
    }

    expect read_file("a") == board_11 + "pull H\n"
    main_host().edit_disk(disk => { disk.free_bytes = 1_000_000 })
    expect not reply_to(process, "q").contains("Can't save")
    expect read_file("a") == board_11 + "pull H\npull q\n"
    process.close_input()
    expect process.wait_for_exit(1m) == 0
  })
}

test "a save that fails at any step isn't taken for someone else's change" with scenarios {
  step = each(0..12)
  with_tool(() => {
    process = start_command("--board 11 --blue human --save g")
    _ = reply_to(process, "moves")
    main_host().edit_disk(disk => { disk.failing_changes = [step] })
    reply = reply_to(process, "h")
    if step == 0 { expect reply.contains("Can't save to g.") }
    if step == 11 { expect about_saving(reply) == [] }  // So no step was left out.
    main_host().edit_disk(disk => { disk.failing_changes = [] })
    expect about_saving(reply_to(process, "n")) == []
    expect read_file("g") == board_11 + "pull H\npull n\n"
  })
}

test "whatever fails, the file is a whole save, and no other file is harmed" with scenarios {
  saves = ["", "pull A\n", "pull A\nshift o 8 3\n", "pull A\npass\n"].map(it => own_board + it)
  with_tool(() => {
    write_file("own", own_board)
    write_file("letter", "Keep this.\n")
    process = start_command("--load own --save a")
    _ = reply_to(process, "moves")
    simulate(() => {
      process.type_text("a\nsave letter\nshift o 8 3\nundo\npass\n")
      process.close_input()
      _ = process.wait_for_exit(1h)
    })

    expect read_file("a") is some(text) and saves.has(text)
    expect read_file("letter") == "Keep this.\n" and read_file("own") == own_board
    if process.exit_code() == 0 { expect read_file("a") == saves[3] }
  })
}

test "a save at the start happens completely or not at all" with scenarios {
  with_tool(() => {
    write_file("a", own_board + own_moves)
    check_all_or_nothing("--load a --red easy --save a")
  })
}

// Leaving a game whose save is out of date.

// Plays all but the last move, removes the save's folder, and then types these lines.
fn end_without_folder(typed: Str) -> HostProcess {
  write_file("start", hexagon_after(2))
  write_file("letter", "Keep this.\n")
  write_file("d/letter", "")
  process = start_command("--load start --save d/x")
  _ = reply_to(process, "b")
  remove_file("d")
  process.type_text(typed)
  process.close_input()
  expect process.wait_for_exit(1m) is not none and process.stderr() == ""
  process
}

fn after_result(process: HostProcess) -> Text? {
  copy process.stdout().cut_text("It's a draw, at 8 each.\n").1
}

test "if the last move's save fails, the game can be saved elsewhere" with scenarios {
  with_tool(() => {
    process = end_without_folder("o\nundo\n\nsave\nsave letter\nsave d/x\nSave  My Game\nsave b\n")
    expect after_result(process)
      == "Can't save to d/x.\n{not_saved.repeat(4)}"
        + "letter already exists.\n{not_saved}Can't save to d/x.\n{not_saved}Saving to My Game.\n"
    expect process.exit_code() == 0
    expect read_file("My Game") == hexagon_after(4) and read_file("b") is none
  })
}

test "leaving a finished game unsaved exits with 1, without another word" with scenarios {
  with_tool(() => {
    process = end_without_folder(each("o\n", "o\nquit\nsave b\n", "o\n QUIT \n"))
    expect after_result(process) == "Can't save to d/x.\n{not_saved}"
    expect process.exit_code() == 1 and read_file("b") is none
  })
}

test "leaving an unfinished game exits with 1 just if its save is out of date" with scenarios {
  (typed, code) = each(
    ("undo\n", 1),
    ("undo\nquit\n", 1),
    ("undo\nsave letter\n", 1),
    ("undo\nsave b\n", 0),
    ("save d/x\n", 0),
  )
  with_tool(() => {
    process = end_without_folder(typed)
    expect process.exit_code() == code
    expect process.stdout().ends_with(".\nThe game is left unfinished.\n")
    expect not process.stdout().contains(not_saved)
  })
}
