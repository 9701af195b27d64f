// The order of the stages, how they're spelled, and the team's list in --stages.
import server/scenarios { run_command, write_file }
import ../main { refusal, with_files }
import ../test_helpers/samples { records }

test "the team settles an order that the histories can't" with scenarios {
  with_files(records(["interviewed A; interviewed B", "interviewed B; interviewed A"]), () => {
    advice = "the histories disagree on the order of these stages, so list all the stages in a --stages file"
    expect run_command("in") == refusal(1, "{advice}:\ninterviewed,A\ninterviewed,B")
    write_file("order", "interviewed,B\n")
    expect run_command("in --stages order")
      == refusal(1, "add these to the --stages file:\ninterviewed,A")
    write_file("order", "interviewed,B\ninterviewed,A\n")
    expect run_command("in --stages order").stderr.contains("set aside:\nH1, line 2:")
  })
}

test "the team's list says when households are screened" with scenarios {
  sound = "assigned X; screened; interviewed 1"
  with_files(
    records([sound, "assigned X; left Moved", "assigned X; interviewed 1"]),
    order: "assigned\nscreened\ninterviewed,1\n",
    () => {
      expect run_command("in -r reasons --stages order").stderr.lines()[1..]
        == [`H3, line 8: interviewed at "1" on 2026-01-02, without having been screened`]
    },
  )
}

test "two spellings of a stage share its box" with scenarios {
  (short, long) = each(
    ("interviewed 2", "interviewed Round 2"),
    ("screened 2", "screened Screening 2"),
    ("screened", "screened Screening"),
  )
  (plain, spelled_out) = ("{short}; interviewed 3", "{long}; interviewed 3")
  with_files(records([plain, spelled_out]), () => {
    drawn = run_command("in")
    write_file("order", "{long.replace("ed ", "ed,")}\ninterviewed,3\n")
    expect run_command("in --stages order") == drawn
    write_file("in", records([plain, plain]))
    expect run_command("in") == drawn
  })
}

test "a stage in both its spellings is a repeat, in a history or in the team's list"
    with scenarios {
  with_files(records(["interviewed 2; interviewed Round 2"]), () => {
    expect run_command("in").stderr.lines()[1..] == [
      `H1, line 3: interviewed at "Round 2" on 2026-01-02, but also interviewed at "2" on 2026-01-01 (line 2)`,
    ]
    write_file("order", "interviewed,2\ninterviewed,Round 2\n")
    expect run_command("in --stages order")
      == refusal(1, `order: line 2: "Round 2" is listed twice`)
  })
}

test "a message spells a stage as the histories do" with scenarios {
  name = each("2", "Round 2")
  with_files(records(["screened; interviewed {name}"]), order: "", () => {
    expect run_command("in --stages order")
      == refusal(1, "add these to the --stages file:\nscreened,\ninterviewed,{name}")
  })
}
