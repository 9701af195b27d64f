// These tests run the real main on a simulated machine.
import random
import tasks
import server/scenarios { CommandResult, read_file, run_command, start_command, write_file }
import ./test_helpers/diaries { Diary }
import ./test_helpers/legible
import ./test_helpers/model { Guess, Household, Mishap, Omits, Plan, Survey }
import ./test_helpers/published
import ./test_helpers/reading
import ./test_helpers/samples { records }

// The machine starts with the histories in `in`, the ranking in `reasons` and the stages in
// `order`.
fn with_files(histories: Str, reasons: Str = "Died\nMoved\n", order: Str = "", scene: fn()) {
  scenarios.run(main, autostart: false, () => {
    write_file("in", histories)
    write_file("reasons", reasons)
    write_file("order", order)
    scene()
  })
}

fn refusal(exit_code: u8, message: Str) -> CommandResult {
  CommandResult { exit_code, stderr: "surveyflow: {message}\n" }
}

test "the figure is printed or saved" with scenarios {
  households: List<Text> = ["screened; left Moved; left Died"]
  with_files(records(households), () => {
    printed = run_command("in -r reasons")
    expect (printed.exit_code, printed.stderr) == (0, "")
    expect printed.stdout.contains(">Died<") and not printed.stdout.contains("Moved")
    expect run_command("- -r reasons", input: records(households)) == printed
    expect run_command("in -r reasons -o figure") == CommandResult {}
    expect read_file("figure") == printed.stdout
  })
}

test "the title and the paper can be chosen" with scenarios {
  with_files(records(["screened"]), () => {
    picture = run_command("in --title Flow --paper letter --landscape").stdout
    expect picture.contains(`width="792pt" height="612pt"`) and picture.contains(">Flow</text>")
    expect run_command("--help").stdout.contains("usage")
  })
}

test "impossible histories are reported, or saved" with scenarios {
  with_files(records(["screened", "screened; assigned"]), () => {
    summary = "surveyflow: 1 impossible history set aside"
    expect run_command("in -o figure")
      == CommandResult { stderr: "{summary}:\nH2, line 4: an assignment names no group\n" }
    expect run_command("in -o figure --impossible list")
      == CommandResult { stderr: "{summary}, and listed in list\n" }
    expect read_file("list") == "household,line,problem\nH2,4,an assignment names no group\n"

    write_file("in", records(["screened"]))
    expect run_command("in -o figure --impossible list") == CommandResult {}
    expect read_file("list") == "household,line,problem\n"
  })
}

test "a list that standard error doesn't take stops the run" {
  Stderr.write.answer_next(:failed(:full))
  expect list_impossible(samples.study_of(["phoned"]).impossible, none) fails Stop {
    trouble: :lost_output,
    ..,
  }
}

test "a household's name can't add a line to the list, or act on the terminal" with scenarios {
  with_files("household,date,event,detail\n\"A\n\u{1b}[8mB\",2026-01-01,assigned,\n", () => {
    expect run_command("in -o figure").stderr.lines()[1..]
      == [`A [8mB, line 2: an assignment names no group`]
  })
}

test "a reason's name can't hide the rest of a message" with scenarios {
  with_files(records(["left \u{1b}[8mIll", "left Away"]), () => {
    expect run_command("in -r reasons").stderr.lines()[1..] == ["[8mIll", "Away"]
  })
}

test "nor can an option" with scenarios {
  with_files(records(["screened"]), () => {
    expect run_command("in --omit '\u{1b}[8mX'").stderr.ends_with(`"\x1b[8mX"` + "\n")
  })
}

test "the team settles an order that the histories can't" with scenarios {
  with_files(records(["interviewed A; interviewed B", "interviewed B; interviewed A"]), () => {
    advice = "the histories disagree on the order of these stages, so list all the stages in a --stages file"
    expect run_command("in") == refusal(1, "{advice}:\ninterviewed,A\ninterviewed,B")
    write_file("order", "interviewed,B\n")
    expect run_command("in --stages order")
      == refusal(1, "add these to the --stages file:\ninterviewed,A")
    write_file("order", "interviewed,B\ninterviewed,A\n")
    expect run_command("in --stages order").stderr.contains("set aside:\nH1, line 2:")
  })
}

test "a mistake in a file stops the run" with scenarios {
  with_files(records(["left Ill"]), () => {
    expect run_command("in -r reasons")
      == refusal(1, "rank these reasons for leaving in the --reasons file, highest first:\nIll")
    write_file("twice", "Ill\nIll\n")
    expect run_command("in -r twice") == refusal(1, `twice: "Ill" is ranked twice`)
    expect run_command("in --stages in")
      == refusal(1, "in: line 1: expected only an event and a detail")
    expect run_command("reasons") == refusal(1, `reasons: the first row has no "household" column`)
    write_file("latin", [u8(0xe9)])
    expect run_command("latin") == refusal(1, "latin: it isn't UTF-8 text")
    expect run_command("x") == refusal(2, `"x": no such file or folder`)
  })
}

test "records that can't be counted give no figure and no list" with scenarios {
  with_files(records([]), () => {
    command = "in -o figure --impossible list"
    expect run_command(command) == refusal(1, "in: there are no households")
    write_file("in", records(["screened"]) + ",2026-01-01,screened,\n")
    expect run_command(command) == refusal(1, "in: line 3 names no household")
    write_file("in", records(["screened", "left \"Died"]))
    expect run_command(command) == refusal(1, "in: a quote isn't closed, on line 3")
    expect read_file("figure") is none and read_file("list") is none
  })
}

test "each input is safe from each output" with scenarios {
  (output, input) = (each("--out", "--impossible"), each("in", "reasons", "order"))
  with_files(records(["screened"]), order: "screened\n", () => {
    before = read_file(input)
    expect run_command("in -r reasons --stages order {output} ./{input}")
      == refusal(2, "saving ./{input} would overwrite {input}")
    expect read_file(input) == before
  })
}

test "no output overwrites an input, or the other output" with scenarios {
  with_files(records(["screened"]), () => {
    expect run_command("in -o ./in") == refusal(2, "saving ./in would overwrite in")
    expect run_command("in -r reasons --impossible reasons")
      == refusal(2, "saving reasons would overwrite reasons")
    expect run_command("in -o new --impossible ./new")
      == refusal(2, "saving new would overwrite ./new")
    expect read_file("in") == records(["screened"])
  })
}

test "a refused run leaves the earlier figure as it was" with scenarios {
  with_files(records(["screened"]), () => {
    write_file("figure", "earlier")
    expect run_command("in -o figure --impossible figure")
      == refusal(2, "saving figure would overwrite figure")
    expect read_file("figure") == "earlier"
  })
}

test "a figure that's too small to read comes with a warning" with scenarios {
  households = List.filled_by(each(20, 60), n => "assigned Group {n}")
  with_files(records(households), () => {
    drawn = run_command("in")
    expect drawn.exit_code == 0 and drawn.stdout.count(">Assigned<") == households.size
    expect drawn.stderr.starts_with("surveyflow: to fit the page, the text is only")
  })
}

// Changes one byte of a valid input, or truncates the input there.
test "damaged input is drawn or refused, with no panic or hang" (position: u16, new_byte: Ascii?) {
  var input = records([
    "approached; screened; interviewed 1; assigned A; interviewed 2; interviewed 3",
    "screened; assigned B; interviewed 3; left Died",
    "screened; missed 1:Died; assigned A; interviewed 2; missed 3",
  ]).into_bytes()
  index = Int(position) % input.size
  if new_byte is some(byte) { input[index] = byte } else { input.truncate(index) }
  text = input.into_text() else panic("it's still ASCII")
  _ = tasks.isolated(limits: tasks.Limits { cpu: :total(1s), memory: 1 << 28 }, () => {
    histories = history.parse(text) catch _ { return 0 }
    design = Design.of(histories, ["Died"], none) catch _ { return 0 }
    found = Study.of(histories, design)
    absences.check(histories, design, found.flow) catch _ { return 0 }
    roster.render(histories, design, found).size
      + svg.render(Page.of(Diagram.of(found), "", Paper.a4.sheet(false))).size
  })
}

test "a reader that goes away ends the tool with 141" with scenarios {
  with_files(records(["screened"]), () => {
    process = start_command("in")
    process.close_output()
    expect process.wait_for_exit(1m) == 141
  })
}

test "the figure, the table and the list show what became of every household" (
  plan: Plan,
  households: List<Household>,
  spoiled: List<(Household, Mishap, u8)>,
  paper: Paper,
  is_landscape: Bool,
  seed: u32,
) with scenarios {
  var rng = random.new(seed)
  survey = model.invent(plan, households, spoiled, edit rng)
  options = "--title 'A title' --paper {paper.name}{if is_landscape { " --landscape" } else { "" }}"
  expect_outputs(plan, survey, options, edit rng)
}

test "with rounds omitted, they show what became of every household at the other stages" (
  plan: Plan,
  households: List<Household>,
  spoiled: List<(Household, Mishap, u8)>,
  omits: Omits,
  seed: u32,
) with scenarios {
  var rng = random.new(seed)
  survey = model.invent(plan, households, spoiled, edit rng, omits: omits)
  expect_outputs(plan, survey, survey.omit_names.map(name => "--omit '{name}'").join(" "), edit rng)
}

fn expect_outputs(plan: Plan, survey: Survey, options: Str, edit rng: random.Rng) {
  var command = "in -r reasons --impossible list {options}"
  is_listed = plan.is_listed or Guess.all.any(guess => survey.excess(guess) is not none)
  if is_listed { command.add(" --stages order") }

  with_files(survey.records(), reasons: survey.ranking, order: survey.order, () => {
    drawn = run_command(command)
    expect drawn.exit_code == 0
    picture = published.read_svg(drawn.stdout)
    expect_figure(picture, survey, is_listed)
    expect drawn.stderr.contains("the text is only") == (12.0 * picture.scale < 6.0)

    var shuffled = copy survey
    rng.shuffle(edit shuffled.rows)
    write_file("in", shuffled.records())
    expect run_command(command) == drawn
    list = read_file("list") else panic("the list is always saved")
    expect_list(list, shuffled)

    write_file("list", "earlier")
    made = run_command("{command} --table")
    expect made.exit_code == 0 and read_file("list") == list
    expect csv.rows(made.stdout, ',')
      == reading.expected_table(shuffled.households(), survey.fates, survey.last_step(is_listed))
  })
}

fn expect_figure(picture: published.Picture, survey: Survey, is_listed: Bool) {
  figure = picture.figure
  expect reading.shown(figure)
    == reading.expected(survey.fates, survey.mishaps.size, survey.last_step(is_listed))
  legible.expect_balanced(figure)
  legible.expect_nothing_hidden(figure)
  picture.expect_on_sheet()

  footnote = reading.footnote(figure)
  expect footnote.contains("dashed route") == figure.arrows.any(arrow => arrow.is_bypass)
  expect footnote.contains("counted once") == survey.fates.any(fate => fate.reason is not none)
  expect footnote.contains("Missed this round")
    == survey.fates.any(fate => not fate.missed.is_empty())
  expect footnote.contains("Did not return")
    == reading.shown(figure).any(statement => statement.contains("Did not return"))
  omitted = Set.of(survey.omitted).keys()
  expect footnote.cut_text("Rounds not shown, and ignored for endings: ").1
    == if omitted.is_empty() { none } else { "{omitted.join(", ")}." }

  boxes = figure.panels.filter(panel => panel.role == :stage)
  for _, same_round in boxes.group_by(panel => reading.heading(panel)) {
    expect same_round.all(panel => panel.area.y == same_round[0].area.y)
  }

  groups = boxes.filter(panel => panel.labels.any(label => label.text == "Assigned"))
  expect groups.sorted_by(panel => panel.area.x).map(reading.heading).is_sorted()
}

// The first row of the records is on line 2.
fn expect_list(list: Str, survey: Survey) {
  var reader = csv.named_reader(list, ','), listed = List<Text>()
  while reader.next() {
    (household, problem) = (reader.row[0], reader.row[2])
    row = survey.rows[(reader.row[1].to_int() else panic("not a line number")) - 2]
    expect row.household == household and row.to_blame
    expect problem.contains(survey.mishaps[household].clue)
    listed.push(household)
  }

  expect listed == survey.households().filter(household => survey.mishaps.has(household))
}

test "the team's list says when households are screened" with scenarios {
  sound = "assigned X; screened; interviewed 1"
  with_files(
    records([sound, "assigned X; left Moved", "assigned X; interviewed 1"]),
    order: "assigned\nscreened\ninterviewed,1\n",
    () => {
      expect run_command("in -r reasons --stages order").stderr.lines()[1..]
        == [`H3, line 8: interviewed at "1" on 2026-01-02, without having been screened`]
    },
  )
}

test "one stray screening or assignment stops the run" with scenarios {
  stray = each("screened", "assigned X")
  rounds: Text = "interviewed 1; interviewed 2"
  households = List.filled(199, rounds) + ["{stray}; {rounds}"]
  with_files(records(households), () => {
    cost = if stray == "screened" {
      "not having been screened, against 1 counted with a screening. Line 400 has a screening"
    } else {
      "never assigned, against 1 counted with a group. Line 400 has an assignment"
    }

    expect run_command("in -o figure --impossible list") == refusal(
      1,
      "199 households would be set aside as {cost}. Correct the rows, or give --stages",
    )
    expect read_file("figure") is none and read_file("list") is none
  })
}

test "a study that assigns before it screens has to say so" with scenarios {
  with_files(
    records(["left Died; screened", "assigned X; screened", "assigned Y; screened"]),
    () => {
      cost = "2 households would be set aside as not having been screened, against 0 counted with a screening"
      expect run_command("in -r reasons")
        == refusal(1, "{cost}. Line 5 has a screening. Correct the rows, or give --stages")
      write_file("order", "assigned\nscreened\n")
      expect run_command("in -r reasons --stages order").stderr.contains("1 impossible history")
    },
  )
}

test "households that left before the stage don't make a guess any cheaper" with scenarios {
  households = List<Text>.filled(4, "left Moved")
    + List.filled(2, "interviewed 1")
    + ["{each("screened", "assigned X")}; interviewed 1"]
  with_files(records(households), () => {
    stopped = run_command("in -r reasons")
    expect (stopped.exit_code, stopped.stdout) == (1, "")
    expect stopped.stderr.contains("2 households") and stopped.stderr.contains("against 1 counted")
  })
}

test "equal numbers don't stop the run" with scenarios {
  first = each("screened", "assigned X")
  with_files(records(["{first}; interviewed 1", "interviewed 1", "interviewed 1; phoned"]), () => {
    drawn = run_command("in")
    expect drawn.exit_code == 0 and drawn.stderr.contains("2 impossible histories")
  })
}

type Few = List<Household> where it.size <= 3

test "a guess stops the run just if it sets aside more households than it counts" (
  plan: Plan,
  households: Few,
  lacking: List<(Household, Guess)>,
  others: List<(Household, Mishap, u8)>,
  seed: u32,
) with scenarios {
  var rng = random.new(seed)
  spoiled = lacking.map(((household, guess)) => (copy household, guess.mishap, u8(0))) + others
  survey = model.invent(Plan { ..plan, is_listed: false }, households, spoiled, edit rng)
  costs = Guess.all.filter_map(guess => (guess, try survey.excess(guess)))
  with_files(survey.records(), reasons: survey.ranking, order: survey.order, () => {
    ended = run_command("in -r reasons -o figure --impossible list")
    expect ended.exit_code == if costs.is_empty() { 0 } else { 1 }
    if costs.is_empty() { return }

    expect read_file("figure") is none and read_file("list") is none
    expect ended.stderr.lines().size == costs.size
    for at, (guess, numbers) in costs {
      (_, some(rest)) =
        ended.stderr.lines()[at].cut_text("{numbers}. Line ") else panic("no numbers")
      line = rest.cut(' ').0.to_int() else panic("no line")
      expect survey.rows[line - 2].cells.contains(",{guess.event},")
    }

    expect run_command("in -r reasons --stages order").exit_code == 0
  })
}

const undated = "households without a group have these stages, and no dates put them after the assignment, so list all the stages in a --stages file"

test "the team says where an exit interview goes" with scenarios {
  eligible = "screened; assigned X; interviewed Final"
  with_files(records([eligible, eligible, "screened; interviewed Exit; +left Moved"]), () => {
    expect run_command("in -r reasons -o figure --impossible list")
      == refusal(1, "{undated}:\ninterviewed,Exit")
    expect read_file("figure") is none and read_file("list") is none
    write_file("order", "screened\ninterviewed,Exit\nassigned\ninterviewed,Final\n")
    expect run_command("in -r reasons --stages order -o figure") == CommandResult {}
    write_file("order", "screened\nassigned\ninterviewed,Exit\ninterviewed,Final\n")
    expect run_command("in -r reasons --stages order").stderr.contains("never assigned")
  })
}

test "a baseline on the day of the assignment doesn't condemn those who left before it"
    with scenarios {
  stays = "interviewed Baseline; +assigned X; interviewed Final"
  with_files(records([stays, stays, "interviewed Baseline; left Moved"]), () => {
    expect run_command("in -r reasons") == refusal(1, "{undated}:\ninterviewed,Baseline")
  })
}

test "one round that the dates put after the assignment is enough to need a group" with scenarios {
  stays = "interviewed Baseline; +assigned X; interviewed Final"
  with_files(records([stays, "interviewed Baseline; interviewed Final"]), () => {
    drawn = run_command("in")
    expect drawn.exit_code == 0 and drawn.stderr.contains("never assigned")
  })
}

test "only a history with a say in the order can date a round" with scenarios {
  (stays, leaves) = ("assigned X; interviewed 1; interviewed 2", "interviewed Exit")
  with_files(records([stays, stays, leaves, "assigned X; interviewed Exit; phoned"]), () => {
    expect run_command("in") == refusal(1, "{undated}:\ninterviewed,Exit")
    outvoted = "assigned X; interviewed 2; interviewed 1; interviewed Exit"
    write_file("in", records([stays, stays, leaves, outvoted]))
    expect run_command("in").stderr.contains("2 impossible histories set aside")
  })
}

test "every doubt is given at once" with scenarios {
  with_files(records(["assigned X", "interviewed Exit", "interviewed Refusal"]), () => {
    cost = "2 households would be set aside as never assigned, against 1 counted with a group"
    advice = "Line 2 has an assignment. Correct the rows, or give --stages"
    expect run_command("in")
      == refusal(1, "{cost}. {advice}\n{undated}:\ninterviewed,Exit\ninterviewed,Refusal")
  })
}

test "a sound history is never set aside, however little the dates tell" (
  plan: Plan,
  households: Few,
  seed: u32,
) with scenarios {
  var rng = random.new(seed)

  // A `missed` row has no say in the order, so a guess can go against it. See NOTES.md.
  unlisted = Plan { ..plan, has_groups: true, is_listed: false, has_misses: false }
  survey = model.invent(unlisted, households, [], edit rng, dates_tell_order: false)
  with_files(survey.records(), reasons: survey.ranking, order: survey.order, () => {
    ended = run_command("in -r reasons --impossible list")
    if ended.exit_code == 0 {
      expect read_file("list") == "household,line,problem\n"
      return
    }

    // The stages that it asks about really come before the assignment.
    (_, some(named)) = ended.stderr.cut_text("{undated}:\n") else panic("another refusal")
    (before, _) = survey.order.cut_text("assigned")
    expect (ended.exit_code, ended.stdout) == (1, "") and read_file("list") is none
    expect not named.is_blank()
    expect stages.parse(named).stages().all(stage => stages.parse(before).stages().has(stage))
    picture = published.read_svg(run_command("in -r reasons --stages order").stdout)
    expect_figure(picture, survey, is_listed: true)
  })
}

test "two spellings of a stage share its box" with scenarios {
  (short, long) = each(
    ("interviewed 2", "interviewed Round 2"),
    ("screened 2", "screened Screening 2"),
    ("screened", "screened Screening"),
  )
  (plain, spelled_out) = ("{short}; interviewed 3", "{long}; interviewed 3")
  with_files(records([plain, spelled_out]), () => {
    drawn = run_command("in")
    write_file("order", "{long.replace("ed ", "ed,")}\ninterviewed,3\n")
    expect run_command("in --stages order") == drawn
    write_file("in", records([plain, plain]))
    expect run_command("in") == drawn
  })
}

test "a stage in both spellings is there twice" with scenarios {
  with_files(records(["interviewed 2; interviewed Round 2"]), () => {
    expect run_command("in").stderr.lines()[1..] == [
      `H1, line 3: interviewed at "Round 2" on 2026-01-02, but also interviewed at "2" on 2026-01-01 (line 2)`,
    ]
    write_file("order", "interviewed,2\ninterviewed,Round 2\n")
    expect run_command("in --stages order")
      == refusal(1, `order: line 2: "Round 2" is listed twice`)
  })
}

test "a message spells a stage as the histories do" with scenarios {
  name = each("2", "Round 2")
  with_files(records(["screened; interviewed {name}"]), order: "", () => {
    expect run_command("in --stages order")
      == refusal(1, "add these to the --stages file:\nscreened,\ninterviewed,{name}")
  })
}

test "only the study's last stage says that households finished" with scenarios {
  with_files(records(["assigned X; interviewed 1; interviewed 2", "assigned Y"]), () => {
    figure = published.read_svg(run_command("in").stdout).figure
    expect reading.shown(figure).has("Y: No later record 1")
    expect reading.shown(figure).has("X / Round 2: Finished here 1")

    write_file("order", "assigned\ninterviewed,1\ninterviewed,2\ninterviewed,3\n")
    expect not run_command("in --stages order").stdout.contains("Finished here")
  })
}

test "a stage that only an impossible history reached isn't the last" with scenarios {
  sound = "interviewed 1; interviewed 2"
  with_files(records([sound, sound, "interviewed 2; interviewed 1; interviewed 3"]), () => {
    figure = published.read_svg(run_command("in").stdout).figure
    expect reading.shown(figure).has("Round 2: Finished here 2")
  })
}

test "a reason for missing a round has to be ranked" with scenarios {
  with_files(
    records(["interviewed 1", "missed 1:Hospital; missed 1:Moved; missed 1; left Ill"]),
    () => {
      advice =
        "rank these reasons for missing a round or leaving in the --reasons file, highest first"
      expect run_command("in -r reasons") == refusal(1, "{advice}:\nIll\nHospital")
    },
  )
}

test "missed rows count toward the cost of a guess" with scenarios {
  with_files(
    records(["{each("screened", "assigned X")}; interviewed 1", "missed 1", "missed 1"]),
    () => {
      stopped = run_command("in")
      expect (stopped.exit_code, stopped.stdout) == (1, "")
      expect stopped.stderr.contains("2 households")
        and stopped.stderr.contains("against 1 counted")
    },
  )
}

test "a missed row can be to blame for a missing group, but dates no round" with scenarios {
  (stays, later) =
    ("interviewed Baseline; +assigned X; interviewed Final", "assigned X; missed Baseline")
  with_files(records([stays, later, "{each("missed", "interviewed")} Baseline"]), () => {
    expect run_command("in") == refusal(1, "{undated}:\ninterviewed,Baseline")
    write_file("in", records([stays, "interviewed Baseline; missed Final"]))
    drawn = run_command("in")
    expect drawn.exit_code == 0 and drawn.stderr.contains("never assigned")
  })
}

test "a missed row that only the guessed order is against is listed, with no stop" with scenarios {
  with_files(records(["interviewed Baseline; +assigned X", "missed Baseline; assigned X"]), () => {
    expect run_command("in -o figure") == CommandResult {
      stderr: """
        surveyflow: 1 impossible history set aside:
        H2, line 4: missed at "Baseline" on 2026-01-01, before being assigned to "X" on 2026-01-02 (line 5)

        """,
    }

    write_file("order", "interviewed,Baseline\nassigned\n")
    expect run_command("in --stages order -o figure") == CommandResult {}
  })
}

const no_box = "no counted household was interviewed at these rounds, so they have no box to show who missed them"

test "a missed round needs a box in the household's own group" with scenarios {
  visited = "assigned Visits; interviewed Midline; interviewed Final"
  away = "assigned Usual care; missed Midline:Moved; interviewed Final"
  with_files(records([visited, away, away]), () => {
    expect run_command("in -r reasons -o figure --impossible list")
      == refusal(1, "{no_box}:\nMidline in \"Usual care\", missed by H2 (line 6)")
    expect read_file("figure") is none and read_file("list") is none
  })
}

test "a round that was only ever missed has no box, whether or not it's listed" with scenarios {
  with_files(
    records(["interviewed 1; missed 2; missed 3", "phoned; interviewed 2"]),
    order: each("interviewed,1", "interviewed,1\ninterviewed,2\ninterviewed,3"),
    () => {
      expect run_command(each("in", "in --stages order"))
        == refusal(1, "{no_box}:\nRound 2, missed by H1 (line 3)\nRound 3, missed by H1 (line 4)")
    },
  )
}

test "a household that's set aside needs no box for what it missed" with scenarios {
  sound = "interviewed 1; interviewed 2"
  with_files(
    records([sound, sound, "interviewed 2; interviewed 1; missed 3", "phoned; missed 4"]),
    order: "interviewed,1\ninterviewed,2",
    () => {
      drawn = run_command(each("in", "in --stages order"))
      expect drawn.exit_code == 0 and drawn.stderr.contains("2 impossible histories")
    },
  )
}

// Six households, of which five miss something or stop.
const six_households = """
  household,date,event,detail,reason
  A,2025-01-10,interviewed,1,
  A,2025-04-10,interviewed,2,
  A,2025-07-10,interviewed,3,
  B,2025-01-10,interviewed,1,
  B,2025-04-10,missed,2,"Away, abroad"
  B,2025-04-17,missed,Round 2,Too unwell
  B,2025-07-10,interviewed,3,
  C,2025-01-10,interviewed,1,
  C,2025-07-10,interviewed,3,
  D,2025-01-10,interviewed,1,
  D,2025-07-10,missed,3,"Away, abroad"
  E,2025-01-10,interviewed,1,
  E,2025-04-10,missed,2,
  E,2025-04-10,missed,2,Too unwell
  E,2025-05-01,left,Died,
  F,2025-01-10,interviewed,1,Not read
  """

const their_reasons = "Died\nToo unwell\nAway, abroad\n"

test "the figure says who missed each round, and why" with scenarios {
  with_files(six_households, reasons: their_reasons, () => {
    expect run_command("in -r reasons -o figure") == CommandResult {}
    figure = published.read_svg(read_file("figure") else panic("no figure")).figure
    expect reading.shown(figure).filter(statement => statement.starts_with("Round")) == [
      "Round 1 - -> Round 3 2",
      "Round 1 --> Left the study 1",
      "Round 1 --> Round 2 1",
      "Round 1 / Left the study: Died 1",
      "Round 1: Did not return 1",
      "Round 1: Interviewed 6",
      "Round 1: No later record 1",
      "Round 2 --> Round 3 1",
      "Round 2, framed: Missed this round 4",
      "Round 2, framed: No reason recorded 2",
      "Round 2, framed: Too unwell 2",
      "Round 2: Interviewed 1",
      "Round 3, framed: Away, abroad 1",
      "Round 3, framed: Missed this round 1",
      "Round 3: Finished here 3",
      "Round 3: Interviewed 3",
    ]
    legible.expect_balanced(figure)
    legible.expect_nothing_hidden(figure)
    footnote = reading.footnote(figure)
    expect footnote.contains("Missed this round") and footnote.contains("Did not return")
  })
}

test "the table is printed or saved" with scenarios {
  with_files(six_households, reasons: their_reasons, () => {
    stdout = """
      household,group,last stage,ending,reason,Round 1,Round 2,Round 3
      A,,Round 3,finished here,,yes,yes,yes
      B,,Round 3,finished here,,yes,missed: Too unwell,yes
      C,,Round 3,finished here,,yes,missed,yes
      D,,Round 1,did not return,,yes,missed,"missed: Away, abroad"
      E,,Round 1,left,Died,yes,missed: Too unwell,
      F,,Round 1,no later record,,yes,,

      """
    expect run_command("in -r reasons --table") == CommandResult { stdout }
    expect run_command("in -r reasons --table -o table") == CommandResult {}
    expect read_file("table") == stdout
  })
}

test "the table says who missed a round even without missed rows" with scenarios {
  histories = """
    household,date,event,detail
    V1,2025-01-06,screened,
    V1,2025-01-13,assigned,Visits
    V1,2025-04-10,interviewed,3 months
    V1,2025-07-10,interviewed,6 months
    V2,2025-01-06,screened,
    V2,2025-01-13,assigned,Visits
    V2,2025-07-10,interviewed,6 months
    V2,2025-07-10,left,Moved
    U1,2025-01-06,screened,
    U1,2025-01-13,assigned,Usual care
    U1,2025-07-10,interviewed,6 months
    U2,2025-01-06,screened,
    U2,2025-01-13,assigned,Usual care
    N1,2025-01-07,left,Moved
    N1,2025-01-07,left,Declined
    X1,2025-02-30,screened,

    """
  with_files(histories, reasons: "Declined\nMoved\n", () => {
    made = run_command("in -r reasons --table")
    expect made.exit_code == 0 and made.stderr.contains("X1")
    expect made.stdout == """
      household,group,last stage,ending,reason,Screening,3 months,6 months
      V1,Visits,6 months,finished here,,yes,yes,yes
      V2,Visits,6 months,left,Moved,yes,missed,yes
      U1,Usual care,6 months,finished here,,yes,,yes
      U2,Usual care,Assignment,no later record,,yes,,
      N1,,Approach,left,Declined,,,
      X1,,,set aside,,,,

      """
  })
}

test "the table has only the name and ending of a household that's set aside" with scenarios {
  histories = """
    household,date,event,detail,reason
    A,2025-01-10,interviewed,1,
    A,2025-04-10,interviewed,2,
    B,2025-01-10,interviewed,1,
    B,2025-04-03,missed,2,Away
    B,2025-04-10,interviewed,2,
    C,2025-01-10,interviewed,1,
    C,2025-02-01,left,Died,
    C,2025-04-10,missed,2,
    D,2025-01-05,missed,2,Away
    D,2025-01-10,interviewed,1,
    E,2025-01-10,interviewed,1,
    E,2025-04-10,missed,2,Away
    E,2025-04-10,left,Away,
    F,2025-01-10,missed,,Away

    """
  with_files(histories, reasons: "Died\nAway\n", () => {
    made = run_command("in -r reasons --table")
    expect made.exit_code == 0 and made.stderr.contains("4 impossible histories")
    expect made.stdout == """
      household,group,last stage,ending,reason,Round 1,Round 2
      A,,Round 2,finished here,,yes,yes
      B,,,set aside,,,
      C,,,set aside,,,
      D,,,set aside,,,
      E,,Round 1,left,Away,yes,missed: Away
      F,,,set aside,,,

      """
  })
}

test "the table follows the team's order" with scenarios {
  histories = """
    household,date,event,detail
    A,2025-01-06,screened,
    A,2025-01-08,interviewed,Baseline
    A,2025-01-13,assigned,Visits
    A,2025-07-10,interviewed,Final
    B,2025-01-06,screened,
    B,2025-01-08,missed,Baseline
    C,2025-01-06,screened,
    C,2025-01-13,assigned,Visits
    C,2025-07-10,missed,Final
    D,2025-01-06,screened,
    D,2025-07-10,missed,Final

    """
  with_files(
    histories,
    order: "screened\ninterviewed,Baseline\nassigned\ninterviewed,Final\n",
    () => {
      made = run_command("in --stages order --table")
      expect made.exit_code == 0 and made.stderr.contains("never assigned")
      expect made.stdout == """
        household,group,last stage,ending,reason,Screening,Baseline,Final
        A,Visits,Final,finished here,,yes,yes,yes
        B,,Screening,did not return,,yes,missed,
        C,Visits,Assignment,did not return,,yes,missed,missed
        D,,,set aside,,,,

        """
    },
  )
}

test "a table is refused for all that a figure is, but its size" with scenarios {
  (exit_code, clue, events, options) = each(
    (u8(1), "Hospital", "missed 1:Hospital", ""),
    (u8(1), "Round 2, missed by H3", "missed 2", ""),
    (u8(1), "give --stages", "screened", ""),
    (u8(2), "would overwrite", "approached", "-o in"),
    (u8(2), "would overwrite", "approached", "-o list"),
  )
  with_files(records(["interviewed 1", "interviewed 1", events]), () => {
    write_file("list", "earlier")
    command = "in -r reasons --impossible list {options}"
    stopped = run_command("{command} --table")
    expect (stopped.exit_code, stopped.stdout) == (exit_code, "") and stopped.stderr.contains(clue)
    expect stopped == run_command(command)
    expect read_file("list") == "earlier"
  })
}

test "no cell of the table runs as a formula" with scenarios {
  with_files(records(["assigned =A1; interviewed @B"]), () => {
    rows = csv.rows(run_command("in --table").stdout, ',')
    expect (rows[0][5][..], rows[1][1][..], rows[1][2][..]) == ("'@B", "'=A1", "'@B")
  })
}

const three_rounds = """
  household,date,event,detail,reason
  A,2025-01-10,interviewed,1,
  A,2025-04-10,interviewed,2,
  A,2025-07-10,interviewed,3,
  B,2025-01-11,interviewed,1,
  B,2025-04-11,missed,2,Away
  B,2025-07-11,interviewed,3,
  C,2025-01-12,interviewed,1,
  C,2025-04-12,interviewed,2,
  D,2025-01-13,interviewed,1,
  D,2025-04-13,interviewed,2,
  D,2025-05-01,left,Moved,
  E,2025-01-05,approached,,
  E,2025-04-14,interviewed,2,
  E,2025-07-14,interviewed,3,

  """

const two_groups = """
  household,date,event,detail,reason
  A,2025-01-02,screened,,
  A,2025-01-09,assigned,Visits,
  A,2025-02-01,interviewed,1,
  A,2025-05-01,interviewed,2,
  A,2025-08-01,interviewed,3,
  A,2025-11-01,interviewed,4,
  B,2025-01-03,screened,,
  B,2025-01-10,assigned,Visits,
  B,2025-02-02,interviewed,1,
  B,2025-05-02,interviewed,2,
  B,2025-08-02,missed,3,Away
  B,2025-11-02,interviewed,4,
  C,2025-01-04,screened,,
  C,2025-01-11,assigned,Usual care,
  C,2025-02-03,interviewed,1,
  C,2025-08-03,interviewed,3,
  C,2025-11-03,missed,4,Away
  D,2025-01-05,screened,,
  D,2025-01-12,assigned,Usual care,
  D,2025-05-04,interviewed,2,
  D,2025-06-01,left,Moved,
  E,2025-01-06,screened,,
  E,2025-01-13,assigned,Usual care,
  E,2025-02-05,interviewed,1,
  E,2025-11-05,interviewed,4,

  """

const seasons = """
  household,date,event,detail,reason
  A,2025-01-09,assigned,North,
  A,2025-02-01,interviewed,Winter,
  A,2025-05-01,interviewed,Spring,
  A,2025-08-01,interviewed,Summer,
  B,2025-01-10,assigned,South,
  B,2025-02-02,interviewed,Winter,
  B,2025-05-02,missed,Spring,Away
  B,2025-08-02,interviewed,Summer,
  C,2025-01-11,assigned,South,
  C,2025-02-03,interviewed,Winter,
  C,2025-05-03,missed,Spring,Away

  """

const ranking = "Moved\nAway\n"

test "an omitted round has no column" with scenarios {
  with_files(three_rounds, reasons: ranking, () => {
    stdout = """
      household,group,last stage,ending,reason,Round 1,Round 3
      A,,Round 3,finished here,,yes,yes
      B,,Round 3,finished here,,yes,yes
      C,,Round 1,no later record,,yes,
      D,,Round 1,left,Moved,yes,
      E,,Round 3,finished here,,missed,yes

      """
    expect run_command("in -r reasons --omit 2 --table") == CommandResult { stdout }
  })
}

test "an omitted round has no box, and the footnote names it" with scenarios {
  with_files(three_rounds, reasons: ranking, () => {
    expect run_command("in -r reasons --omit 'Round 2' -o figure") == CommandResult {}
    figure = published.read_svg(read_file("figure") else panic("no figure")).figure
    expect reading.shown(figure) == [
      "All households - -> Round 3 1",
      "All households --> Round 1 4",
      "All households: Approached 5",
      "Round 1 --> Left the study 1",
      "Round 1 --> Round 3 2",
      "Round 1 / Left the study: Moved 1",
      "Round 1: Interviewed 4",
      "Round 1: No later record 1",
      "Round 3: Finished here 3",
      "Round 3: Interviewed 3",
    ]
    footnote = reading.footnote(figure)
    expect footnote.ends_with("Rounds not shown, and ignored for endings: Round 2.")
  })
}

test "endings and missed rounds go by the remaining stages" with scenarios {
  with_files(two_groups, reasons: ranking, () => {
    command = "in -r reasons --omit 4 --omit 'Round 2' --omit 2"
    stdout = """
      household,group,last stage,ending,reason,Screening,Round 1,Round 3
      A,Visits,Round 3,finished here,,yes,yes,yes
      B,Visits,Round 1,did not return,,yes,yes,missed: Away
      C,Usual care,Round 3,finished here,,yes,yes,yes
      D,Usual care,Assignment,left,Moved,yes,,
      E,Usual care,Round 1,no later record,,yes,yes,

      """
    expect run_command("{command} --table") == CommandResult { stdout }
    figure = published.read_svg(run_command(command).stdout).figure
    footnote = reading.footnote(figure)
    expect footnote.ends_with("Rounds not shown, and ignored for endings: Round 4, Round 2.")
  })
}

test "a missed row for an omitted round needs no box" with scenarios {
  with_files(seasons, reasons: ranking, () => {
    stdout = """
      household,group,last stage,ending,reason,Winter,Summer
      A,North,Summer,finished here,,yes,yes
      B,South,Summer,finished here,,yes,yes
      C,South,Winter,no later record,,yes,

      """
    expect run_command("in -r reasons --omit Spring --table") == CommandResult { stdout }
    expect run_command("in -r reasons --omit Winter --table")
      == refusal(1, "{no_box}:\nSpring in \"South\", missed by B (line 8)")
  })
}

test "nor does it need one if the household also missed a remaining round" with scenarios {
  with_files(records(["interviewed 1; interviewed 3", "missed 1; missed 2; interviewed 3"]), () => {
    expect run_command("in --omit 2 --table").stdout
      .ends_with("H2,,Round 3,finished here,,missed,yes\n")
  })
}

test "the last listed stage that remains is the study's last" with scenarios {
  histories = """
    household,date,event,detail,reason
    A,2025-01-10,interviewed,1,
    A,2025-04-10,interviewed,2,
    B,2025-01-11,interviewed,1,

    """
  with_files(histories, order: "interviewed,1\ninterviewed,2\ninterviewed,3\n", () => {
    stdout = """
      household,group,last stage,ending,reason,Round 1,Round 2
      A,,Round 2,finished here,,yes,yes
      B,,Round 1,no later record,,yes,

      """
    expect run_command("in --stages order --omit 3 --table") == CommandResult { stdout }
  })
}

const not_a_round = "--omit takes a round that's in the histories or the --stages file, and not"

test "only a round can be omitted" with scenarios {
  with_files(three_rounds, reasons: ranking, () => {
    expect run_command("in -r reasons --omit Autumn") == refusal(2, "{not_a_round} \"Autumn\"")
    write_file("in", two_groups)
    expect run_command("in -r reasons --omit Screening --table")
      == refusal(2, "{not_a_round} \"Screening\"")
    expect run_command(
      "in --omit 7 --omit 2 --omit Assignment --omit 7 -o figure --impossible list"
    ) == refusal(2, "{not_a_round} \"7\", \"Assignment\"")
    expect read_file("figure") is none and read_file("list") is none
  })
}

test "an omitted round is still listed, and its reasons ranked" with scenarios {
  with_files(three_rounds, reasons: ranking, order: "interviewed,1\ninterviewed,3\n", () => {
    expect run_command("in -r reasons --stages order --omit 2")
      == refusal(1, "add these to the --stages file:\ninterviewed,2")
    write_file("reasons", "Moved\n")
    advice =
      "rank these reasons for missing a round or leaving in the --reasons file, highest first"
    expect run_command("in -r reasons --omit 2 --table") == refusal(1, "{advice}:\nAway")
  })
}

test "a screening stays when a round with its heading is omitted" with scenarios {
  with_files(records(["screened Visit; interviewed Visit"]), () => {
    expect run_command("in --omit Visit --table").stdout
      == "household,group,last stage,ending,reason,Visit\nH1,,Visit,finished here,,yes\n"
  })
}

const stray_quote = "has a cell that holds a line break, a date and an event, so a stray quote may have swallowed rows"

test "two stray quotes stop the run" with scenarios {
  histories = """
    household,date,event,detail,note
    A,2025-01-10,interviewed,1,"call back
    B,2025-01-10,interviewed,1,
    C,2025-01-10,interviewed,1,step is 8"
    D,2025-01-10,interviewed,1,

    """
  with_files(histories, () => {
    expect run_command("in --table") == refusal(1, "in: line 2 {stray_quote}")
    expect run_command("in -o figure --impossible list").exit_code == 1
    expect read_file("figure") is none and read_file("list") is none
  })
}

test "so do two ditto marks" with scenarios {
  histories = """
    household;date;note;event;detail
    A;2025-01-10;dog at gate;interviewed;1
    B;2025-01-11;";interviewed;1
    C;2025-01-12;";interviewed;1

    """
  with_files(histories, () => {
    expect run_command("in") == refusal(1, "in: line 3 {stray_quote}")
  })
}

test "a note is read unless it has a line break, a date and an event" with scenarios {
  histories = """
    household,date,event,detail,note
    A,2025-01-10,interviewed,1,"call back on
    2025-04-10, after six"
    B,2025-01-10,interviewed,1,"rang twice,
    left, came back"
    C,2025-01-10,interviewed,1,"was 2025-01-09,2025-01-10,interviewed,1"

    """
  with_files(histories, () => {
    stdout = """
      household,group,last stage,ending,reason,Round 1
      A,,Round 1,finished here,,yes
      B,,Round 1,finished here,,yes
      C,,Round 1,finished here,,yes

      """
    expect run_command("in --table") == CommandResult { stdout }
  })
}

test "a history that's impossible in every order doesn't reorder the rounds" with scenarios {
  histories = """
    household,date,event,detail
    A,2025-01-10,interviewed,1
    A,2025-04-10,interviewed,2
    A,{each("2025-04-10", "2025-04-11")},interviewed,3
    B,2025-01-10,interviewed,1
    B,2025-04-10,interviewed,2
    X,2025-01-10,missed,1
    X,2025-04-09,interviewed,3
    X,2025-04-10,interviewed,2
    X,2025-05-01,missed,1

    """
  with_files(histories, () => {
    stdout = """
      household,group,last stage,ending,reason,Round 1,Round 2,Round 3
      A,,Round 3,finished here,,yes,yes,yes
      B,,Round 2,no later record,,yes,yes,
      X,,,set aside,,,,

      """
    made = run_command("in --table")
    expect (made.exit_code, made.stdout) == (0, stdout) and made.stderr.contains("X, line 8")
  })
}

test "nor does it move the baseline above the assignment" with scenarios {
  histories = """
    household,date,event,detail
    A,2025-01-10,assigned,Visits
    A,2025-01-10,interviewed,Baseline
    A,2025-04-10,interviewed,1
    B,2025-01-10,assigned,Usual care
    B,2025-01-10,interviewed,Baseline
    X,2025-01-02,missed,1
    X,2025-01-09,interviewed,Baseline
    X,2025-01-10,assigned,Visits
    X,2025-04-10,missed,1

    """
  with_files(histories, () => {
    stdout = """
      household,group,last stage,ending,reason,Baseline,Round 1
      A,Visits,Round 1,finished here,,yes,yes
      B,Usual care,Baseline,no later record,,yes,
      X,,,set aside,,,

      """
    made = run_command("in --table")
    expect (made.exit_code, made.stdout) == (0, stdout) and made.stderr.contains("X, line")
  })
}

type FewDiaries = List<Diary> where it.size <= 4

test "histories that are impossible in every order change no more than unreadable ones do" (
  others: FewDiaries,
  suspects: [Diary; 3],
) with scenarios {
  var kept: Text = diaries.heading, impossible = "", unreadable = ""
  for id, diary in others { kept.add(diary.records("H{id}")) }
  for id, diary in suspects {
    if diary.fits_some_order() { continue }
    impossible.add(diary.records("X{id}"))
    unreadable.add("X{id},soon,approached,\n")
  }

  if impossible.is_empty() { return }
  command = "- {each("", "--table", "--table --stages order")}"
  with_files(records([]), order: "screened\ninterviewed,0\nassigned\ninterviewed,1\n", () => {
    (made, due) = (
      run_command(command, input: kept + impossible),
      run_command(command, input: kept + unreadable),
    )
    expect (made.exit_code, made.stdout) == (due.exit_code, due.stdout)
  })
}

test "direction and control characters don't split a household or a round" with scenarios {
  histories = """
    household,date,event,detail
    17,2025-01-10,interviewed,1
    \u{202d}17\u{202c},2025-04-10,interviewed,X\u{1}
    18,2025-01-10,interviewed,1
    18,2025-04-11,interviewed,X\u{2}

    """
  with_files(histories, () => {
    stdout = """
      household,group,last stage,ending,reason,Round 1,X
      17,,X,finished here,,yes,yes
      18,,X,finished here,,yes,yes

      """
    expect run_command("in --table") == CommandResult { stdout }
  })
}

test "nor do they count in the other files, or the options" with scenarios {
  mark = each("\u{202e}", "\u{7}", "\u{9f}", "\u{ffff}")
  with_files(
    records(["interviewed 1; interviewed 2; left Died"]),
    order: "interviewed,1\ninterviewed,2\n",
    () => {
      plain = run_command("in -r reasons --stages order --omit 2 --title Flow")
      write_file("reasons", "Di{mark}ed\n{mark}\n")
      write_file("order", "{mark}interviewed,1{mark}\n{mark}\ninterviewed,2\n")
      expect run_command("in -r reasons --stages order --omit '{mark}2' --title 'Fl{mark}ow'")
        == plain
      expect plain.exit_code == 0
    },
  )
}

// This is Hebrew for "severe COVID illness".
const severe_covid = "מחלת COVID קשה"

test "a right-to-left reason with a Latin word in it is drawn right to left" with scenarios {
  with_files(records(["left {severe_covid}"]), reasons: severe_covid, () => {
    expect run_command("in --reasons reasons --out figure") == CommandResult {}
    picture = read_file("figure") else panic("no figure")
    turned = picture.lines().filter(line => line.contains(`direction="rtl"`))
    expect turned.size == 1 and turned[0].ends_with(">{severe_covid}</text>")
  })
}

// A word with no letter has no direction.
table Word | text: Str                | is_right_to_left: Bool? {
  hebrew   | "מחלת"                   | true
  arabic   | "(مرض)"                  | true
  long     | "אבגדהוזחטיכלמנסעפצקרשת" | true
  latin    | "COVID"                  | false
  greek    | "νόσος"                  | false
  number   | "19"                     | none
  digits   | "٣٤"                     | none
}

type Words = List<Word> where 1 <= it.size <= 20
type Use = title | group | screening | round | omitted_round | leaving | missing

test "a label runs from right to left just if its first letter does, and hides nothing" (
  words: Words,
  use: Use,
) with scenarios {
  name = words.map(word => word.text).join(" ")
  (events, options): (Text, Text) = match use {
    :title => ("screened", "--title '{name}'")
    :group => ("screened; assigned {name}", "")
    :screening => ("screened {name}", "")
    :round => ("screened; interviewed {name}", "")
    :omitted_round => ("screened; interviewed {name}", "--omit '{name}'")
    :leaving => ("screened; left {name}", "")
    :missing => ("screened; missed 1:{name}", "")
  }

  with_files(
    records([events, if use == :missing { "screened; interviewed 1" } else { "screened" }]),
    reasons: name,
    () => {
      source = run_command("in -r reasons {options}").stdout
      is_turned = words.filter_map(word => word.is_right_to_left).first() == true
      expect published.right_to_left_text(source).replace(" ", "")
        == if is_turned { name.replace(" ", "") } else { "" }
      picture = published.read_svg(source)
      legible.expect_nothing_hidden(picture.figure)
      picture.expect_on_sheet()
    },
  )
}

test "a missed row that says no reason was recorded is as one that's blank" with scenarios {
  histories = """
    household,date,event,detail,reason
    A,2025-01-10,interviewed,1,
    A,2025-04-10,missed,2,No reason recorded
    B,2025-01-10,interviewed,1,
    B,2025-04-10,missed,2,
    C,2025-01-10,interviewed,1,
    C,2025-04-10,interviewed,2,
    D,2025-01-10,interviewed,1,
    D,2025-04-10,missed,2,No reason recorded
    D,2025-04-17,missed,2,Away
    E,2025-01-10,interviewed,1,
    E,2025-02-10,left,No reason recorded,

    """
  with_files(histories, reasons: "No reason recorded\nAway\n", () => {
    figure = published.read_svg(run_command("in -r reasons").stdout).figure
    expect reading.shown(figure).filter(statement => statement.contains("framed")) == [
      "Round 2, framed: Away 1",
      "Round 2, framed: Missed this round 3",
      "Round 2, framed: No reason recorded 2",
    ]
    stdout = """
      household,group,last stage,ending,reason,Round 1,Round 2
      A,,Round 1,did not return,,yes,missed
      B,,Round 1,did not return,,yes,missed
      C,,Round 2,finished here,,yes,yes
      D,,Round 1,did not return,,yes,missed: Away
      E,,Round 1,left,No reason recorded,yes,

      """
    expect run_command("in -r reasons --table") == CommandResult { stdout }
  })
}

test "those words only have to be ranked as a reason for leaving" with scenarios {
  with_files(records(["interviewed 1", "missed 1:No  reason recorded"]), () => {
    expect run_command("in -o figure") == CommandResult {}
    write_file("in", records(["missed 1:No reason recorded; left No reason recorded"]))
    advice = "rank these reasons for leaving in the --reasons file, highest first"
    expect run_command("in") == refusal(1, "{advice}:\nNo reason recorded")
  })
}
