// The table that --table makes in place of the figure.
import csv
import server/scenarios { CommandResult, read_file, run_command, write_file }
import ../main { with_files }
import ../test_helpers/samples { records }
import ./missed_rounds { six_households, six_households_ranking }

test "the table is printed or saved" with scenarios {
  with_files(six_households, reasons: six_households_ranking, () => {
    stdout = """
      household,group,last stage,ending,reason,Round 1,Round 2,Round 3
      A,,Round 3,finished here,,yes,yes,yes
      B,,Round 3,finished here,,yes,missed: Too unwell,yes
      C,,Round 3,finished here,,yes,missed,yes
      D,,Round 1,did not return,,yes,missed,"missed: Away, abroad"
      E,,Round 1,left,Died,yes,missed: Too unwell,
      F,,Round 1,no later record,,yes,,

      """
    expect run_command("in -r reasons --table") == CommandResult { stdout }
    expect run_command("in -r reasons --table -o table") == CommandResult {}
    expect read_file("table") == stdout
  })
}

test "the table says who missed a round even without missed rows" with scenarios {
  histories = """
    household,date,event,detail
    V1,2025-01-06,screened,
    V1,2025-01-13,assigned,Visits
    V1,2025-04-10,interviewed,3 months
    V1,2025-07-10,interviewed,6 months
    V2,2025-01-06,screened,
    V2,2025-01-13,assigned,Visits
    V2,2025-07-10,interviewed,6 months
    V2,2025-07-10,left,Moved
    U1,2025-01-06,screened,
    U1,2025-01-13,assigned,Usual care
    U1,2025-07-10,interviewed,6 months
    U2,2025-01-06,screened,
    U2,2025-01-13,assigned,Usual care
    N1,2025-01-07,left,Moved
    N1,2025-01-07,left,Declined
    X1,2025-02-30,screened,

    """
  with_files(histories, reasons: "Declined\nMoved\n", () => {
    made = run_command("in -r reasons --table")
    expect made.exit_code == 0 and made.stderr.contains("X1")
    expect made.stdout == """
      household,group,last stage,ending,reason,Screening,3 months,6 months
      V1,Visits,6 months,finished here,,yes,yes,yes
      V2,Visits,6 months,left,Moved,yes,missed,yes
      U1,Usual care,6 months,finished here,,yes,,yes
      U2,Usual care,Assignment,no later record,,yes,,
      N1,,Approach,left,Declined,,,
      X1,,,set aside,,,,

      """
  })
}

test "the table has only the name and ending of a household that's set aside" with scenarios {
  histories = """
    household,date,event,detail,reason
    A,2025-01-10,interviewed,1,
    A,2025-04-10,interviewed,2,
    B,2025-01-10,interviewed,1,
    B,2025-04-03,missed,2,Away
    B,2025-04-10,interviewed,2,
    C,2025-01-10,interviewed,1,
    C,2025-02-01,left,Died,
    C,2025-04-10,missed,2,
    D,2025-01-05,missed,2,Away
    D,2025-01-10,interviewed,1,
    E,2025-01-10,interviewed,1,
    E,2025-04-10,missed,2,Away
    E,2025-04-10,left,Away,
    F,2025-01-10,missed,,Away

    """
  with_files(histories, reasons: "Died\nAway\n", () => {
    made = run_command("in -r reasons --table")
    expect made.exit_code == 0 and made.stderr.contains("4 impossible histories")
    expect made.stdout == """
      household,group,last stage,ending,reason,Round 1,Round 2
      A,,Round 2,finished here,,yes,yes
      B,,,set aside,,,
      C,,,set aside,,,
      D,,,set aside,,,
      E,,Round 1,left,Away,yes,missed: Away
      F,,,set aside,,,

      """
  })
}

test "the table follows the team's order" with scenarios {
  histories = """
    household,date,event,detail
    A,2025-01-06,screened,
    A,2025-01-08,interviewed,Baseline
    A,2025-01-13,assigned,Visits
    A,2025-07-10,interviewed,Final
    B,2025-01-06,screened,
    B,2025-01-08,missed,Baseline
    C,2025-01-06,screened,
    C,2025-01-13,assigned,Visits
    C,2025-07-10,missed,Final
    D,2025-01-06,screened,
    D,2025-07-10,missed,Final

    """
  with_files(
    histories,
    order: "screened\ninterviewed,Baseline\nassigned\ninterviewed,Final\n",
    () => {
      made = run_command("in --stages order --table")
      expect made.exit_code == 0 and made.stderr.contains("never assigned")
      expect made.stdout == """
        household,group,last stage,ending,reason,Screening,Baseline,Final
        A,Visits,Final,finished here,,yes,yes,yes
        B,,Screening,did not return,,yes,missed,
        C,Visits,Assignment,did not return,,yes,missed,missed
        D,,,set aside,,,,

        """
    },
  )
}

test "a table is refused for all that a figure is, but its size" with scenarios {
  (exit_code, clue, events, options) = each(
    (u8(1), "Hospital", "missed 1:Hospital", ""),
    (u8(1), "Round 2, missed by H3", "missed 2", ""),
    (u8(1), "give --stages", "screened", ""),
    (u8(2), "would overwrite", "approached", "-o in"),
    (u8(2), "would overwrite", "approached", "-o list"),
  )
  with_files(records(["interviewed 1", "interviewed 1", events]), () => {
    write_file("list", "earlier")
    command = "in -r reasons --impossible list {options}"
    stopped = run_command("{command} --table")
    expect (stopped.exit_code, stopped.stdout) == (exit_code, "") and stopped.stderr.contains(clue)
    expect stopped == run_command(command)
    expect read_file("list") == "earlier"
  })
}

test "no cell of the table runs as a formula" with scenarios {
  with_files(records(["assigned =A1; interviewed @B"]), () => {
    rows = csv.rows(run_command("in --table").stdout, ',')
    expect (rows[0][5][..], rows[1][1][..], rows[1][2][..]) == ("'@B", "'=A1", "'@B")
  })
}

test "an apostrophe also goes inside a cell, or before one that starts with one" with scenarios {
  export = "\u{feff}Event;Note;Household;Detail;Date\r\nInterviewed;x;A;Round 1;2025-01-10\r\n"
    + "LEFT;;A;Moved,-ve;2025-02-01\r\nleft;;A;=Died;2025-02-09\r\n;;;;\r\n"
    + "left;;'007;Moved,-ve;2025-01-11\r\n"
  with_files("", reasons: "=Died\nMoved,-ve\n", () => {
    stdout = """
      household,group,last stage,ending,reason,Round 1
      "A","","Round 1","left","'=Died","yes"
      "''007","","Approach","left","Moved,'-ve",""

      """
    expect run_command("- -r reasons --table", input: export) == CommandResult { stdout }
  })
}
