// Which files the command reads and saves, and the mistakes in them that stop it.
import server/scenarios { CommandResult, read_file, run_command, start_command, write_file }
import ../main { refusal, with_files }
import ../test_helpers/samples { records }

test "the figure is printed or saved" with scenarios {
  households: List<Text> = ["screened; left Moved; left Died"]
  with_files(records(households), () => {
    printed = run_command("in -r reasons")
    expect (printed.exit_code, printed.stderr) == (0, "")
    expect printed.stdout.contains(">Died<") and not printed.stdout.contains("Moved")
    expect run_command("- -r reasons", input: records(households)) == printed
    expect run_command("in -r reasons -o figure") == CommandResult {}
    expect read_file("figure") == printed.stdout
  })
}

test "a mistake in a file stops the run" with scenarios {
  with_files(records(["left Ill"]), () => {
    expect run_command("in -r reasons")
      == refusal(1, "rank these reasons for leaving in the --reasons file, highest first:\nIll")
    write_file("twice", "Ill\nIll\n")
    expect run_command("in -r twice") == refusal(1, `twice: "Ill" is ranked twice`)
    expect run_command("in --stages in")
      == refusal(1, "in: line 1: expected only an event and a detail")
    expect run_command("reasons") == refusal(1, `reasons: the first row has no "household" column`)
    write_file("latin", [u8(0xe9)])
    expect run_command("latin") == refusal(1, "latin: it isn't UTF-8 text")
    expect run_command("x") == refusal(2, `"x": no such file or folder`)
  })
}

test "records that can't be counted give no figure and no list" with scenarios {
  with_files(records([]), () => {
    command = "in -o figure --impossible list"
    expect run_command(command) == refusal(1, "in: there are no households")
    write_file("in", records(["screened"]) + ",2026-01-01,screened,\n")
    expect run_command(command) == refusal(1, "in: line 3 names no household")
    write_file("in", records(["screened", "left \"Died"]))
    expect run_command(command) == refusal(1, "in: a quote isn't closed, on line 3")
    expect read_file("figure") is none and read_file("list") is none
  })
}

test "each input is safe from each output" with scenarios {
  (output, input) = (each("--out", "--impossible"), each("in", "reasons", "order"))
  with_files(records(["screened"]), order: "screened\n", () => {
    before = read_file(input)
    expect run_command("in -r reasons --stages order {output} ./{input}")
      == refusal(2, "saving ./{input} would overwrite {input}")
    expect read_file(input) == before
  })
}

test "no output overwrites an input, or the other output" with scenarios {
  with_files(records(["screened"]), () => {
    expect run_command("in -o ./in") == refusal(2, "saving ./in would overwrite in")
    expect run_command("in -r reasons --impossible reasons")
      == refusal(2, "saving reasons would overwrite reasons")
    expect run_command("in -o new --impossible ./new")
      == refusal(2, "saving new would overwrite ./new")
    expect read_file("in") == records(["screened"])
  })
}

test "a refused run leaves the earlier figure as it was" with scenarios {
  with_files(records(["screened"]), () => {
    write_file("figure", "earlier")
    expect run_command("in -o figure --impossible figure")
      == refusal(2, "saving figure would overwrite figure")
    expect read_file("figure") == "earlier"
  })
}

test "a reader that goes away ends the tool with 141" with scenarios {
  with_files(records(["screened"]), () => {
    process = start_command("in")
    process.close_output()
    expect process.wait_for_exit(1m) == 141
  })
}

test "an empty list of impossible histories doesn't overwrite the histories" with scenarios {
  histories = "household,date,event,detail\nA,2025-01-02,screened,\n"
  with_files(histories, () => {
    expect run_command("in --impossible ./in") == refusal(2, "saving ./in would overwrite in")
    expect read_file("in") == histories
  })
}
