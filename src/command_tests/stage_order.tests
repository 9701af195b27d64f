// The order of the stages, how they're spelled, and the team's list in --stages.
import server/scenarios { CommandResult, run_command, write_file }
import ../main { refusal, with_files }
import ../test_helpers/samples { records }

const unsettled =
  "the histories disagree on the order of these stages, so list all the stages in a --stages file"

test "the team settles an order that the histories can't" with scenarios {
  with_files(records(["interviewed A; interviewed B", "interviewed B; interviewed A"]), () => {
    expect run_command("in") == refusal(1, "{unsettled}:\ninterviewed,A\ninterviewed,B")
    write_file("order", "interviewed,B\n")
    expect run_command("in --stages order")
      == refusal(1, "add these to the --stages file:\ninterviewed,A")
    write_file("order", "interviewed,B\ninterviewed,A\n")
    expect run_command("in --stages order").stderr.contains("set aside:\nH1, line 2:")
  })
}

test "the team's list says when households are screened" with scenarios {
  sound = "assigned X; screened; interviewed 1"
  with_files(
    records([sound, "assigned X; left Moved", "assigned X; interviewed 1"]),
    order: "assigned\nscreened\ninterviewed,1\n",
    () => {
      expect run_command("in -r reasons --stages order").stderr.lines()[1..]
        == [`H3, line 8: interviewed at "1" on 2026-01-02, without having been screened`]
    },
  )
}

test "two spellings of a stage share its box" with scenarios {
  (short, long) = each(
    ("interviewed 2", "interviewed Round 2"),
    ("screened 2", "screened Screening 2"),
    ("screened", "screened Screening"),
  )
  (plain, spelled_out) = ("{short}; interviewed 3", "{long}; interviewed 3")
  with_files(records([plain, spelled_out]), () => {
    drawn = run_command("in")
    write_file("order", "{long.replace("ed ", "ed,")}\ninterviewed,3\n")
    expect run_command("in --stages order") == drawn
    write_file("in", records([plain, plain]))
    expect run_command("in") == drawn
  })
}

test "a stage in both its spellings is a repeat, in a history or in the team's list"
    with scenarios {
  with_files(records(["interviewed 2; interviewed Round 2"]), () => {
    expect run_command("in").stderr.lines()[1..] == [
      `H1, line 3: interviewed at "Round 2" on 2026-01-02, but also interviewed at "2" on 2026-01-01 (line 2)`,
    ]
    write_file("order", "interviewed,2\ninterviewed,Round 2\n")
    expect run_command("in --stages order")
      == refusal(1, `order: line 2: "Round 2" is listed twice`)
  })
}

test "a message spells a stage as the histories do" with scenarios {
  name = each("2", "Round 2")
  with_files(records(["screened; interviewed {name}"]), order: "", () => {
    expect run_command("in --stages order")
      == refusal(1, "add these to the --stages file:\nscreened,\ninterviewed,{name}")
  })
}

test "the majority decides the order, and the rest are set aside" with scenarios {
  histories = """
    household,date,event,detail
    A,2025-01-10,interviewed,Spring
    A,2025-04-10,interviewed,Autumn
    B,2025-01-10,interviewed,Autumn
    B,2025-04-10,interviewed,Spring
    C,2025-02-10,interviewed,Spring
    C,2025-05-10,interviewed,Autumn

    """
  with_files(histories, () => {
    stdout = """
      household,group,last stage,ending,reason,Spring,Autumn
      A,,Autumn,finished here,,yes,yes
      B,,,set aside,,,
      C,,Autumn,finished here,,yes,yes

      """
    stderr = """
      surveyflow: 1 impossible history set aside:
      B, line 4: interviewed at "Autumn" on 2025-01-10, before being interviewed at "Spring" on 2025-04-10 (line 5)

      """
    expect run_command("in --table") == CommandResult { stdout, stderr }
  })
}

test "a tie between two rounds stops a table too" with scenarios {
  histories = """
    household,date,event,detail
    A,2025-01-10,interviewed,Spring
    A,2025-04-10,interviewed,Autumn
    B,2025-01-10,interviewed,Autumn
    B,2025-04-10,interviewed,Spring

    """
  with_files(histories, () => {
    expect run_command("in --table")
      == refusal(1, "{unsettled}:\ninterviewed,Autumn\ninterviewed,Spring")
  })
}

test "the team needn't list a round that only unscreened households have" with scenarios {
  histories = """
    household,date,event,detail
    A,2025-01-02,screened,
    A,2025-01-10,interviewed,1
    B,2025-01-03,interviewed,Doorstep

    """
  with_files(histories, order: "screened\ninterviewed,1\n", () => {
    stdout = """
      household,group,last stage,ending,reason,Screening,Round 1
      A,,Round 1,finished here,,yes,yes
      B,,,set aside,,,

      """
    stderr = """
      surveyflow: 1 impossible history set aside:
      B, line 4: interviewed at "Doorstep" on 2025-01-03, without having been screened

      """
    expect run_command("in --stages order --table") == CommandResult { stdout, stderr }
  })
}
