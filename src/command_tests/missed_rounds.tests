// Missed rounds, their reasons, and the box that each needs.
import server/scenarios { CommandResult, read_file, run_command, write_file }
import ../main { refusal, with_files }
import ../test_helpers/legible
import ../test_helpers/published
import ../test_helpers/reading
import ../test_helpers/samples { records }

// Six households, of which five miss something or stop.
pub const six_households = """
  household,date,event,detail,reason
  A,2025-01-10,interviewed,1,
  A,2025-04-10,interviewed,2,
  A,2025-07-10,interviewed,3,
  B,2025-01-10,interviewed,1,
  B,2025-04-10,missed,2,"Away, abroad"
  B,2025-04-17,missed,Round 2,Too unwell
  B,2025-07-10,interviewed,3,
  C,2025-01-10,interviewed,1,
  C,2025-07-10,interviewed,3,
  D,2025-01-10,interviewed,1,
  D,2025-07-10,missed,3,"Away, abroad"
  E,2025-01-10,interviewed,1,
  E,2025-04-10,missed,2,
  E,2025-04-10,missed,2,Too unwell
  E,2025-05-01,left,Died,
  F,2025-01-10,interviewed,1,Not read
  """

pub const six_households_ranking = "Died\nToo unwell\nAway, abroad\n"

test "the figure says who missed each round, and why" with scenarios {
  with_files(six_households, reasons: six_households_ranking, () => {
    expect run_command("in -r reasons -o figure") == CommandResult {}
    figure = published.read_svg(read_file("figure") else panic("no figure")).figure
    expect reading.shown(figure).filter(statement => statement.starts_with("Round")) == [
      "Round 1 - -> Round 3 2",
      "Round 1 --> Left the study 1",
      "Round 1 --> Round 2 1",
      "Round 1 / Left the study: Died 1",
      "Round 1: Did not return 1",
      "Round 1: Interviewed 6",
      "Round 1: No later record 1",
      "Round 2 --> Round 3 1",
      "Round 2, framed: Missed this round 4",
      "Round 2, framed: No reason recorded 2",
      "Round 2, framed: Too unwell 2",
      "Round 2: Interviewed 1",
      "Round 3, framed: Away, abroad 1",
      "Round 3, framed: Missed this round 1",
      "Round 3: Finished here 3",
      "Round 3: Interviewed 3",
    ]
    legible.expect_balanced(figure)
    legible.expect_nothing_hidden(figure)
    footnote = reading.footnote(figure)
    expect footnote.contains("Missed this round") and footnote.contains("Did not return")
  })
}

test "a reason for missing a round has to be ranked" with scenarios {
  with_files(
    records(["interviewed 1", "missed 1:Hospital; missed 1:Moved; missed 1; left Ill"]),
    () => {
      advice =
        "rank these reasons for missing a round or leaving in the --reasons file, highest first"
      expect run_command("in -r reasons") == refusal(1, "{advice}:\nIll\nHospital")
    },
  )
}

test "a missed row that says no reason was recorded is as one that's blank" with scenarios {
  histories = """
    household,date,event,detail,reason
    A,2025-01-10,interviewed,1,
    A,2025-04-10,missed,2,No reason recorded
    B,2025-01-10,interviewed,1,
    B,2025-04-10,missed,2,
    C,2025-01-10,interviewed,1,
    C,2025-04-10,interviewed,2,
    D,2025-01-10,interviewed,1,
    D,2025-04-10,missed,2,No reason recorded
    D,2025-04-17,missed,2,Away
    E,2025-01-10,interviewed,1,
    E,2025-02-10,left,No reason recorded,

    """
  with_files(histories, reasons: "No reason recorded\nAway\n", () => {
    figure = published.read_svg(run_command("in -r reasons").stdout).figure
    expect reading.shown(figure).filter(statement => statement.contains("framed")) == [
      "Round 2, framed: Away 1",
      "Round 2, framed: Missed this round 3",
      "Round 2, framed: No reason recorded 2",
    ]
    stdout = """
      household,group,last stage,ending,reason,Round 1,Round 2
      A,,Round 1,did not return,,yes,missed
      B,,Round 1,did not return,,yes,missed
      C,,Round 2,finished here,,yes,yes
      D,,Round 1,did not return,,yes,missed: Away
      E,,Round 1,left,No reason recorded,yes,

      """
    expect run_command("in -r reasons --table") == CommandResult { stdout }
  })
}

test "the words for no reason only have to be ranked as a reason for leaving" with scenarios {
  with_files(records(["interviewed 1", "missed 1:No  reason recorded"]), () => {
    expect run_command("in -o figure") == CommandResult {}
    write_file("in", records(["missed 1:No reason recorded; left No reason recorded"]))
    advice = "rank these reasons for leaving in the --reasons file, highest first"
    expect run_command("in") == refusal(1, "{advice}:\nNo reason recorded")
  })
}

test "a missed row that only the guessed order is against is listed, with no stop" with scenarios {
  with_files(records(["interviewed Baseline; +assigned X", "missed Baseline; assigned X"]), () => {
    expect run_command("in -o figure") == CommandResult {
      stderr: """
        surveyflow: 1 impossible history set aside:
        H2, line 4: missed at "Baseline" on 2026-01-01, before being assigned to "X" on 2026-01-02 (line 5)

        """,
    }

    write_file("order", "interviewed,Baseline\nassigned\n")
    expect run_command("in --stages order -o figure") == CommandResult {}
  })
}

pub const no_box = "no counted household was interviewed at these rounds, so they have no box to show who missed them"

test "a missed round needs a box in the household's own group" with scenarios {
  visited = "assigned Visits; interviewed Midline; interviewed Final"
  away = "assigned Usual care; missed Midline:Moved; interviewed Final"
  with_files(records([visited, away, away]), () => {
    expect run_command("in -r reasons -o figure --impossible list")
      == refusal(1, "{no_box}:\nMidline in \"Usual care\", missed by H2 (line 6)")
    expect read_file("figure") is none and read_file("list") is none
  })
}

test "a round that was only ever missed has no box, whether or not it's listed" with scenarios {
  with_files(
    records(["interviewed 1; missed 2; missed 3", "phoned; interviewed 2"]),
    order: each("interviewed,1", "interviewed,1\ninterviewed,2\ninterviewed,3"),
    () => {
      expect run_command(each("in", "in --stages order"))
        == refusal(1, "{no_box}:\nRound 2, missed by H1 (line 3)\nRound 3, missed by H1 (line 4)")
    },
  )
}

test "a household that's set aside needs no box for what it missed" with scenarios {
  sound = "interviewed 1; interviewed 2"
  with_files(
    records([sound, sound, "interviewed 2; interviewed 1; missed 3", "phoned; missed 4"]),
    order: "interviewed,1\ninterviewed,2",
    () => {
      drawn = run_command(each("in", "in --stages order"))
      expect drawn.exit_code == 0 and drawn.stderr.contains("2 impossible histories")
    },
  )
}

test "the stop for a round with no box names the first household, and not the first row"
    with scenarios {
  histories = """
    household,date,event,detail
    A,2025-01-10,interviewed,1
    B,2025-01-10,interviewed,1
    B,2025-04-10,missed,2
    A,2025-04-11,missed,2

    """
  with_files(histories, () => {
    expect run_command("in") == refusal(1, "{no_box}:\nRound 2, missed by A (line 5)")
  })
}
