// The stop for a cell that may have swallowed rows.
import server/scenarios { CommandResult, read_file, run_command }
import ../main { refusal, with_files }

const stray_quote = "has a cell that holds a line break, a date and an event, so a stray quote may have swallowed rows"

test "two stray quotes stop the run" with scenarios {
  histories = """
    household,date,event,detail,note
    A,2025-01-10,interviewed,1,"call back
    B,2025-01-10,interviewed,1,
    C,2025-01-10,interviewed,1,step is 8"
    D,2025-01-10,interviewed,1,

    """
  with_files(histories, () => {
    expect run_command("in --table") == refusal(1, "in: line 2 {stray_quote}")
    expect run_command("in -o figure --impossible list").exit_code == 1
    expect read_file("figure") is none and read_file("list") is none
  })
}

test "two ditto marks stop the run" with scenarios {
  histories = """
    household;date;note;event;detail
    A;2025-01-10;dog at gate;interviewed;1
    B;2025-01-11;";interviewed;1
    C;2025-01-12;";interviewed;1

    """
  with_files(histories, () => {
    expect run_command("in") == refusal(1, "in: line 3 {stray_quote}")
  })
}

test "a note is read unless it has a line break, a date and an event" with scenarios {
  histories = """
    household,date,event,detail,note
    A,2025-01-10,interviewed,1,"call back on
    2025-04-10, after six"
    B,2025-01-10,interviewed,1,"rang twice,
    left, came back"
    C,2025-01-10,interviewed,1,"was 2025-01-09,2025-01-10,interviewed,1"

    """
  with_files(histories, () => {
    stdout = """
      household,group,last stage,ending,reason,Round 1
      A,,Round 1,finished here,,yes
      B,,Round 1,finished here,,yes
      C,,Round 1,finished here,,yes

      """
    expect run_command("in --table") == CommandResult { stdout }
  })
}
