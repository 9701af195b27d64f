// How impossible histories are listed, and that they change nothing for the others.
import server/scenarios { CommandResult, read_file, run_command, write_file }
import ../main { with_files }
import ../test_helpers/diaries { Diary }
import ../test_helpers/samples { records }

test "impossible histories are reported, or saved" with scenarios {
  with_files(records(["screened", "screened; assigned"]), () => {
    summary = "surveyflow: 1 impossible history set aside"
    expect run_command("in -o figure")
      == CommandResult { stderr: "{summary}:\nH2, line 4: an assignment names no group\n" }
    expect run_command("in -o figure --impossible list")
      == CommandResult { stderr: "{summary}, and listed in list\n" }
    expect read_file("list") == "household,line,problem\nH2,4,an assignment names no group\n"

    write_file("in", records(["screened"]))
    expect run_command("in -o figure --impossible list") == CommandResult {}
    expect read_file("list") == "household,line,problem\n"
  })
}

test "a history that's impossible in every order doesn't reorder the rounds" with scenarios {
  histories = """
    household,date,event,detail
    A,2025-01-10,interviewed,1
    A,2025-04-10,interviewed,2
    A,{each("2025-04-10", "2025-04-11")},interviewed,3
    B,2025-01-10,interviewed,1
    B,2025-04-10,interviewed,2
    X,2025-01-10,missed,1
    X,2025-04-09,interviewed,3
    X,2025-04-10,interviewed,2
    X,2025-05-01,missed,1

    """
  with_files(histories, () => {
    stdout = """
      household,group,last stage,ending,reason,Round 1,Round 2,Round 3
      A,,Round 3,finished here,,yes,yes,yes
      B,,Round 2,no later record,,yes,yes,
      X,,,set aside,,,,

      """
    made = run_command("in --table")
    expect (made.exit_code, made.stdout) == (0, stdout) and made.stderr.contains("X, line 8")
  })
}

test "a history that's impossible in every order doesn't move the baseline above the assignment"
    with scenarios {
  histories = """
    household,date,event,detail
    A,2025-01-10,assigned,Visits
    A,2025-01-10,interviewed,Baseline
    A,2025-04-10,interviewed,1
    B,2025-01-10,assigned,Usual care
    B,2025-01-10,interviewed,Baseline
    X,2025-01-02,missed,1
    X,2025-01-09,interviewed,Baseline
    X,2025-01-10,assigned,Visits
    X,2025-04-10,missed,1

    """
  with_files(histories, () => {
    stdout = """
      household,group,last stage,ending,reason,Baseline,Round 1
      A,Visits,Round 1,finished here,,yes,yes
      B,Usual care,Baseline,no later record,,yes,
      X,,,set aside,,,

      """
    made = run_command("in --table")
    expect (made.exit_code, made.stdout) == (0, stdout) and made.stderr.contains("X, line")
  })
}

type FewDiaries = List<Diary> where it.size <= 4

test "histories that are impossible in every order change no more than unreadable ones do" (
  others: FewDiaries,
  suspects: [Diary; 3],
) with scenarios {
  var kept: Text = diaries.column_names, impossible = "", unreadable = ""
  for id, diary in others { kept.add(diary.records("H{id}")) }
  for id, diary in suspects {
    if diary.fits_some_order() { continue }
    impossible.add(diary.records("X{id}"))
    unreadable.add("X{id},soon,approached,\n")
  }

  if impossible.is_empty() { return }
  command = "- {each("", "--table", "--table --stages order")}"
  with_files(records([]), order: "screened\ninterviewed,0\nassigned\ninterviewed,1\n", () => {
    (made, due) = (
      run_command(command, input: kept + impossible),
      run_command(command, input: kept + unreadable),
    )
    expect (made.exit_code, made.stdout) == (due.exit_code, due.stdout)
  })
}

test "an overlap is listed for its dates, even at an omitted round or without a group"
    with scenarios {
  histories = """
    household,date,event,detail
    A,2025-01-02,assigned,Visits
    A,2025-01-10,interviewed,1
    X,2025-01-02,assigned,Visits
    X,2025-01-05,missed,2
    X,2025-01-10,interviewed,1
    X,2025-04-10,missed,2
    Y,2025-01-05,missed,2
    Y,2025-01-10,interviewed,1
    Y,2025-04-10,missed,2
    Z,2025-01-05,missed,2
    Z,2025-01-10,interviewed,1
    Z,2025-04-10,missed,2

    """
  with_files(histories, () => {
    stdout = """
      household,group,last stage,ending,reason,Round 1
      A,Visits,Round 1,finished here,,yes
      X,,,set aside,,
      Y,,,set aside,,
      Z,,,set aside,,

      """
    stderr = """
      surveyflow: 3 impossible histories set aside:
      X, line 5: missed at "2" on 2025-01-05, and again on 2025-04-10 (line 7), but interviewed at "1" on 2025-01-10 in between (line 6)
      Y, line 8: missed at "2" on 2025-01-05, and again on 2025-04-10 (line 10), but interviewed at "1" on 2025-01-10 in between (line 9)
      Z, line 11: missed at "2" on 2025-01-05, and again on 2025-04-10 (line 13), but interviewed at "1" on 2025-01-10 in between (line 12)

      """
    expect run_command("in --omit 2 --table") == CommandResult { stdout, stderr }
  })
}
