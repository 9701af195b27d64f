// When a guess about the screening or the groups stops the command.
import server/scenarios { CommandResult, read_file, run_command, write_file }
import ../main { refusal, with_files }
import ../test_helpers/samples { records }

test "one stray screening or assignment stops the run" with scenarios {
  stray = each("screened", "assigned X")
  rounds: Text = "interviewed 1; interviewed 2"
  households = List.filled(199, rounds) + ["{stray}; {rounds}"]
  with_files(records(households), () => {
    cost = if stray == "screened" {
      "not having been screened, against 1 counted with a screening. Line 400 has a screening"
    } else {
      "never assigned, against 1 counted with a group. Line 400 has an assignment"
    }

    expect run_command("in -o figure --impossible list") == refusal(
      1,
      "199 households would be set aside as {cost}. Correct the rows, or give --stages",
    )
    expect read_file("figure") is none and read_file("list") is none
  })
}

test "a study that assigns before it screens has to say so" with scenarios {
  with_files(
    records(["left Died; screened", "assigned X; screened", "assigned Y; screened"]),
    () => {
      cost = "2 households would be set aside as not having been screened, against 0 counted with a screening"
      expect run_command("in -r reasons")
        == refusal(1, "{cost}. Line 5 has a screening. Correct the rows, or give --stages")
      write_file("order", "assigned\nscreened\n")
      expect run_command("in -r reasons --stages order").stderr.contains("1 impossible history")
    },
  )
}

test "households that left before a guessed stage don't make the guess any cheaper" with scenarios {
  households = List<Text>.filled(4, "left Moved")
    + List.filled(2, "interviewed 1")
    + ["{each("screened", "assigned X")}; interviewed 1"]
  with_files(records(households), () => {
    stopped = run_command("in -r reasons")
    expect (stopped.exit_code, stopped.stdout) == (1, "")
    expect stopped.stderr.contains("2 households") and stopped.stderr.contains("against 1 counted")
  })
}

test "a guess that sets aside as many households as it counts doesn't stop the run" with scenarios {
  first = each("screened", "assigned X")
  with_files(records(["{first}; interviewed 1", "interviewed 1", "interviewed 1; phoned"]), () => {
    drawn = run_command("in")
    expect drawn.exit_code == 0 and drawn.stderr.contains("2 impossible histories")
  })
}

test "missed rows count toward the cost of a guess" with scenarios {
  with_files(
    records(["{each("screened", "assigned X")}; interviewed 1", "missed 1", "missed 1"]),
    () => {
      stopped = run_command("in")
      expect (stopped.exit_code, stopped.stdout) == (1, "")
      expect stopped.stderr.contains("2 households")
        and stopped.stderr.contains("against 1 counted")
    },
  )
}

pub const undated = "households without a group have these stages, and no dates put them after the assignment, so list all the stages in a --stages file"

test "the team says where an exit interview goes" with scenarios {
  eligible = "screened; assigned X; interviewed Final"
  with_files(records([eligible, eligible, "screened; interviewed Exit; +left Moved"]), () => {
    expect run_command("in -r reasons -o figure --impossible list")
      == refusal(1, "{undated}:\ninterviewed,Exit")
    expect read_file("figure") is none and read_file("list") is none
    write_file("order", "screened\ninterviewed,Exit\nassigned\ninterviewed,Final\n")
    expect run_command("in -r reasons --stages order -o figure") == CommandResult {}
    write_file("order", "screened\nassigned\ninterviewed,Exit\ninterviewed,Final\n")
    expect run_command("in -r reasons --stages order").stderr.contains("never assigned")
  })
}

test "a baseline on the day of the assignment doesn't condemn those who left before it"
    with scenarios {
  stays = "interviewed Baseline; +assigned X; interviewed Final"
  with_files(records([stays, stays, "interviewed Baseline; left Moved"]), () => {
    expect run_command("in -r reasons") == refusal(1, "{undated}:\ninterviewed,Baseline")
  })
}

test "one round that the dates put after the assignment is enough to need a group" with scenarios {
  stays = "interviewed Baseline; +assigned X; interviewed Final"
  with_files(records([stays, "interviewed Baseline; interviewed Final"]), () => {
    drawn = run_command("in")
    expect drawn.exit_code == 0 and drawn.stderr.contains("never assigned")
  })
}

test "only a history with a say in the order can date a round" with scenarios {
  (stays, leaves) = ("assigned X; interviewed 1; interviewed 2", "interviewed Exit")
  with_files(records([stays, stays, leaves, "assigned X; interviewed Exit; phoned"]), () => {
    expect run_command("in") == refusal(1, "{undated}:\ninterviewed,Exit")
    outvoted = "assigned X; interviewed 2; interviewed 1; interviewed Exit"
    write_file("in", records([stays, stays, leaves, outvoted]))
    expect run_command("in").stderr.contains("2 impossible histories set aside")
  })
}

test "a missed row can be to blame for a missing group, but dates no round" with scenarios {
  (stays, later) =
    ("interviewed Baseline; +assigned X; interviewed Final", "assigned X; missed Baseline")
  with_files(records([stays, later, "{each("missed", "interviewed")} Baseline"]), () => {
    expect run_command("in") == refusal(1, "{undated}:\ninterviewed,Baseline")
    write_file("in", records([stays, "interviewed Baseline; missed Final"]))
    drawn = run_command("in")
    expect drawn.exit_code == 0 and drawn.stderr.contains("never assigned")
  })
}

test "every doubt is given at once" with scenarios {
  with_files(records(["assigned X", "interviewed Exit", "interviewed Refusal"]), () => {
    cost = "2 households would be set aside as never assigned, against 1 counted with a group"
    advice = "Line 2 has an assignment. Correct the rows, or give --stages"
    expect run_command("in")
      == refusal(1, "{cost}. {advice}\n{undated}:\ninterviewed,Exit\ninterviewed,Refusal")
  })
}
