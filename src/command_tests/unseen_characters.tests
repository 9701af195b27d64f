// Direction and control characters, in names and in messages.
import server/scenarios { CommandResult, run_command, write_file }
import ../main { with_files }
import ../test_helpers/samples { records }

test "direction and control characters don't split a household or a round" with scenarios {
  histories = """
    household,date,event,detail
    17,2025-01-10,interviewed,1
    \u{202d}17\u{202c},2025-04-10,interviewed,X\u{1}
    18,2025-01-10,interviewed,1
    18,2025-04-11,interviewed,X\u{2}

    """
  with_files(histories, () => {
    stdout = """
      household,group,last stage,ending,reason,Round 1,X
      17,,X,finished here,,yes,yes
      18,,X,finished here,,yes,yes

      """
    expect run_command("in --table") == CommandResult { stdout }
  })
}

test "direction and control characters don't count in the ranking, the stages or the options"
    with scenarios {
  mark = each("\u{202e}", "\u{7}", "\u{9f}", "\u{ffff}")
  with_files(
    records(["interviewed 1; interviewed 2; left Died"]),
    order: "interviewed,1\ninterviewed,2\n",
    () => {
      plain = run_command("in -r reasons --stages order --omit 2 --title Flow")
      write_file("reasons", "Di{mark}ed\n{mark}\n")
      write_file("order", "{mark}interviewed,1{mark}\n{mark}\ninterviewed,2\n")
      expect run_command("in -r reasons --stages order --omit '{mark}2' --title 'Fl{mark}ow'")
        == plain
      expect plain.exit_code == 0
    },
  )
}

test "a household's name can't add a line to the list, or act on the terminal" with scenarios {
  with_files("household,date,event,detail\n\"A\n\u{1b}[8mB\",2026-01-01,assigned,\n", () => {
    expect run_command("in -o figure").stderr.lines()[1..]
      == [`A [8mB, line 2: an assignment names no group`]
  })
}

test "a reason's name can't hide the rest of a message" with scenarios {
  with_files(records(["left \u{1b}[8mIll", "left Away"]), () => {
    expect run_command("in -r reasons").stderr.lines()[1..] == ["[8mIll", "Away"]
  })
}

test "an option can't hide the rest of a message" with scenarios {
  with_files(records(["screened"]), () => {
    expect run_command("in --omit '\u{1b}[8mX'").stderr.ends_with(`"\x1b[8mX"` + "\n")
  })
}
