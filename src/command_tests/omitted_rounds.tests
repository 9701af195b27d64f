// Leaving rounds out by --omit.
import server/scenarios { CommandResult, read_file, run_command, write_file }
import ../main { refusal, with_files }
import ../test_helpers/published
import ../test_helpers/reading
import ../test_helpers/samples { records }
import ./missed_rounds { no_box }

const three_rounds = """
  household,date,event,detail,reason
  A,2025-01-10,interviewed,1,
  A,2025-04-10,interviewed,2,
  A,2025-07-10,interviewed,3,
  B,2025-01-11,interviewed,1,
  B,2025-04-11,missed,2,Away
  B,2025-07-11,interviewed,3,
  C,2025-01-12,interviewed,1,
  C,2025-04-12,interviewed,2,
  D,2025-01-13,interviewed,1,
  D,2025-04-13,interviewed,2,
  D,2025-05-01,left,Moved,
  E,2025-01-05,approached,,
  E,2025-04-14,interviewed,2,
  E,2025-07-14,interviewed,3,

  """

const two_groups = """
  household,date,event,detail,reason
  A,2025-01-02,screened,,
  A,2025-01-09,assigned,Visits,
  A,2025-02-01,interviewed,1,
  A,2025-05-01,interviewed,2,
  A,2025-08-01,interviewed,3,
  A,2025-11-01,interviewed,4,
  B,2025-01-03,screened,,
  B,2025-01-10,assigned,Visits,
  B,2025-02-02,interviewed,1,
  B,2025-05-02,interviewed,2,
  B,2025-08-02,missed,3,Away
  B,2025-11-02,interviewed,4,
  C,2025-01-04,screened,,
  C,2025-01-11,assigned,Usual care,
  C,2025-02-03,interviewed,1,
  C,2025-08-03,interviewed,3,
  C,2025-11-03,missed,4,Away
  D,2025-01-05,screened,,
  D,2025-01-12,assigned,Usual care,
  D,2025-05-04,interviewed,2,
  D,2025-06-01,left,Moved,
  E,2025-01-06,screened,,
  E,2025-01-13,assigned,Usual care,
  E,2025-02-05,interviewed,1,
  E,2025-11-05,interviewed,4,

  """

const seasons = """
  household,date,event,detail,reason
  A,2025-01-09,assigned,North,
  A,2025-02-01,interviewed,Winter,
  A,2025-05-01,interviewed,Spring,
  A,2025-08-01,interviewed,Summer,
  B,2025-01-10,assigned,South,
  B,2025-02-02,interviewed,Winter,
  B,2025-05-02,missed,Spring,Away
  B,2025-08-02,interviewed,Summer,
  C,2025-01-11,assigned,South,
  C,2025-02-03,interviewed,Winter,
  C,2025-05-03,missed,Spring,Away

  """

const ranking = "Moved\nAway\n"

test "an omitted round has no column" with scenarios {
  with_files(three_rounds, reasons: ranking, () => {
    stdout = """
      household,group,last stage,ending,reason,Round 1,Round 3
      A,,Round 3,finished here,,yes,yes
      B,,Round 3,finished here,,yes,yes
      C,,Round 1,no later record,,yes,
      D,,Round 1,left,Moved,yes,
      E,,Round 3,finished here,,missed,yes

      """
    expect run_command("in -r reasons --omit 2 --table") == CommandResult { stdout }
  })
}

test "an omitted round has no box, and the footnote names it" with scenarios {
  with_files(three_rounds, reasons: ranking, () => {
    expect run_command("in -r reasons --omit 'Round 2' -o figure") == CommandResult {}
    figure = published.read_svg(read_file("figure") else panic("no figure")).figure
    expect reading.shown(figure) == [
      "All households - -> Round 3 1",
      "All households --> Round 1 4",
      "All households: Approached 5",
      "Round 1 --> Left the study 1",
      "Round 1 --> Round 3 2",
      "Round 1 / Left the study: Moved 1",
      "Round 1: Interviewed 4",
      "Round 1: No later record 1",
      "Round 3: Finished here 3",
      "Round 3: Interviewed 3",
    ]
    footnote = reading.footnote(figure)
    expect footnote.ends_with("Rounds not shown, and ignored for endings: Round 2.")
  })
}

test "endings and missed rounds go by the remaining stages" with scenarios {
  with_files(two_groups, reasons: ranking, () => {
    command = "in -r reasons --omit 4 --omit 'Round 2' --omit 2"
    stdout = """
      household,group,last stage,ending,reason,Screening,Round 1,Round 3
      A,Visits,Round 3,finished here,,yes,yes,yes
      B,Visits,Round 1,did not return,,yes,yes,missed: Away
      C,Usual care,Round 3,finished here,,yes,yes,yes
      D,Usual care,Assignment,left,Moved,yes,,
      E,Usual care,Round 1,no later record,,yes,yes,

      """
    expect run_command("{command} --table") == CommandResult { stdout }
    figure = published.read_svg(run_command(command).stdout).figure
    footnote = reading.footnote(figure)
    expect footnote.ends_with("Rounds not shown, and ignored for endings: Round 4, Round 2.")
  })
}

test "a missed row for an omitted round needs no box" with scenarios {
  with_files(seasons, reasons: ranking, () => {
    stdout = """
      household,group,last stage,ending,reason,Winter,Summer
      A,North,Summer,finished here,,yes,yes
      B,South,Summer,finished here,,yes,yes
      C,South,Winter,no later record,,yes,

      """
    expect run_command("in -r reasons --omit Spring --table") == CommandResult { stdout }
    expect run_command("in -r reasons --omit Winter --table")
      == refusal(1, "{no_box}:\nSpring in \"South\", missed by B (line 8)")
  })
}

test "a missed row for an omitted round needs no box, even beside one for a remaining round"
    with scenarios {
  with_files(records(["interviewed 1; interviewed 3", "missed 1; missed 2; interviewed 3"]), () => {
    expect run_command("in --omit 2 --table").stdout
      .ends_with("H2,,Round 3,finished here,,missed,yes\n")
  })
}

test "the last listed stage that remains is the study's last" with scenarios {
  histories = """
    household,date,event,detail,reason
    A,2025-01-10,interviewed,1,
    A,2025-04-10,interviewed,2,
    B,2025-01-11,interviewed,1,

    """
  with_files(histories, order: "interviewed,1\ninterviewed,2\ninterviewed,3\n", () => {
    stdout = """
      household,group,last stage,ending,reason,Round 1,Round 2
      A,,Round 2,finished here,,yes,yes
      B,,Round 1,no later record,,yes,

      """
    expect run_command("in --stages order --omit 3 --table") == CommandResult { stdout }
  })
}

const not_a_round = "--omit takes a round that's in the histories or the --stages file, and not"

test "only a round can be omitted" with scenarios {
  with_files(three_rounds, reasons: ranking, () => {
    expect run_command("in -r reasons --omit Autumn") == refusal(2, "{not_a_round} \"Autumn\"")
    write_file("in", two_groups)
    expect run_command("in -r reasons --omit Screening --table")
      == refusal(2, "{not_a_round} \"Screening\"")
    expect run_command(
      "in --omit 7 --omit 2 --omit Assignment --omit 7 -o figure --impossible list"
    ) == refusal(2, "{not_a_round} \"7\", \"Assignment\"")
    expect read_file("figure") is none and read_file("list") is none
  })
}

test "an omitted round is still listed, and its reasons ranked" with scenarios {
  with_files(three_rounds, reasons: ranking, order: "interviewed,1\ninterviewed,3\n", () => {
    expect run_command("in -r reasons --stages order --omit 2")
      == refusal(1, "add these to the --stages file:\ninterviewed,2")
    write_file("reasons", "Moved\n")
    advice =
      "rank these reasons for missing a round or leaving in the --reasons file, highest first"
    expect run_command("in -r reasons --omit 2 --table") == refusal(1, "{advice}:\nAway")
  })
}

test "a screening stays when a round with its heading is omitted" with scenarios {
  with_files(records(["screened Visit; interviewed Visit"]), () => {
    expect run_command("in --omit Visit --table").stdout
      == "household,group,last stage,ending,reason,Visit\nH1,,Visit,finished here,,yes\n"
  })
}
