// Compares what the command makes of invented studies with what really became of each household.
import csv
import random
import server/scenarios { read_file, run_command, write_file }
import ../main { refusal, with_files }
import ../page { Paper }
import ../ordering
import ../test_helpers/legible
import ../test_helpers/model { Guess, Household, Mishap, Omits, Plan, Survey }
import ../test_helpers/published
import ../test_helpers/reading
import ./doubtful_guesses { undated }

test "the figure, the table and the list show what became of every household" (
  plan: Plan,
  households: List<Household>,
  spoiled: List<(Household, Mishap, u8)>,
  paper: Paper,
  is_landscape: Bool,
  seed: u32,
) with scenarios {
  var rng = random.new(seed)
  survey = model.invent(plan, households, spoiled, edit rng)
  options = "--title 'A title' --paper {paper.name}{if is_landscape { " --landscape" } else { "" }}"
  expect_outputs(plan, survey, options, edit rng)
}

test "with rounds omitted, the outputs show what became of every household at the other stages" (
  plan: Plan,
  households: List<Household>,
  spoiled: List<(Household, Mishap, u8)>,
  omits: Omits,
  seed: u32,
) with scenarios {
  var rng = random.new(seed)
  survey = model.invent(plan, households, spoiled, edit rng, omits: omits)
  expect_outputs(plan, survey, survey.omit_names.map(name => "--omit '{name}'").join(" "), edit rng)
}

fn expect_outputs(plan: Plan, survey: Survey, options: Str, edit rng: random.Rng) {
  var command = "in -r reasons --impossible list {options}"
  is_listed = plan.is_listed or Guess.all.any(guess => survey.excess(guess) is not none)
  if is_listed { command.add(" --stages order") }

  with_files(survey.records(), reasons: survey.ranking, order: survey.order, () => {
    drawn = run_command(command)
    expect drawn.exit_code == 0
    picture = published.read_svg(drawn.stdout)
    expect_figure(picture, survey, is_listed)
    expect drawn.stderr.contains("the text is only") == (12.0 * picture.scale < 6.0)

    var shuffled = copy survey
    rng.shuffle(edit shuffled.rows)
    write_file("in", shuffled.records())
    expect run_command(command) == drawn
    list = read_file("list") else panic("the list is always saved")
    expect_list(list, shuffled)

    write_file("list", "earlier")
    made = run_command("{command} --table")
    expect made.exit_code == 0 and read_file("list") == list
    expect csv.rows(made.stdout, ',')
      == reading.expected_table(shuffled.households(), survey.fates, survey.last_step(is_listed))
  })
}

fn expect_figure(picture: published.Picture, survey: Survey, is_listed: Bool) {
  figure = picture.figure
  expect reading.shown(figure)
    == reading.expected(survey.fates, survey.mishaps.size, survey.last_step(is_listed))
  legible.expect_balanced(figure)
  legible.expect_nothing_hidden(figure)
  picture.expect_on_sheet()

  footnote = reading.footnote(figure)
  expect footnote.contains("dashed route") == figure.arrows.any(arrow => arrow.is_bypass)
  expect footnote.contains("counted once") == survey.fates.any(fate => fate.reason is not none)
  expect footnote.contains("Missed this round")
    == survey.fates.any(fate => not fate.missed.is_empty())
  expect footnote.contains("Did not return")
    == reading.shown(figure).any(statement => statement.contains("Did not return"))
  omitted = Set.of(survey.omitted).keys()
  expect footnote.cut_text("Rounds not shown, and ignored for endings: ").1
    == if omitted.is_empty() { none } else { "{omitted.join(", ")}." }

  boxes = figure.panels.filter(panel => panel.role == :stage)
  for _, same_round in boxes.group_by(panel => reading.heading(panel)) {
    expect same_round.all(panel => panel.area.y == same_round[0].area.y)
  }

  groups = boxes.filter(panel => panel.labels.any(label => label.text == "Assigned"))
  expect groups.sorted_by(panel => panel.area.x).map(reading.heading).is_sorted()
}

// The first row of the records is on line 2.
fn expect_list(list: Str, survey: Survey) {
  var reader = csv.named_reader(list, ','), listed = List<Text>()
  while reader.next() {
    (household, problem) = (reader.row[0], reader.row[2])
    row = survey.rows[(reader.row[1].to_int() else panic("not a line number")) - 2]
    expect row.household == household and row.to_blame
    expect problem.contains(survey.mishaps[household].clue)
    listed.push(household)
  }

  expect listed == survey.households().filter(household => survey.mishaps.has(household))
}

type Few = List<Household> where it.size <= 3

test "a guess stops the run just if it sets aside more households than it counts" (
  plan: Plan,
  households: Few,
  lacking: List<(Household, Guess)>,
  others: List<(Household, Mishap, u8)>,
  seed: u32,
) with scenarios {
  var rng = random.new(seed)
  spoiled = lacking.map(((household, guess)) => (copy household, guess.mishap, u8(0))) + others
  survey = model.invent(Plan { ..plan, is_listed: false }, households, spoiled, edit rng)
  costs = Guess.all.filter_map(guess => (guess, try survey.excess(guess)))
  with_files(survey.records(), reasons: survey.ranking, order: survey.order, () => {
    ended = run_command("in -r reasons -o figure --impossible list")
    expect ended.exit_code == if costs.is_empty() { 0 } else { 1 }
    if costs.is_empty() { return }

    expect read_file("figure") is none and read_file("list") is none
    expect ended.stderr.lines().size == costs.size
    for at, (guess, numbers) in costs {
      (_, some(rest)) =
        ended.stderr.lines()[at].cut_text("{numbers}. Line ") else panic("no numbers")
      line = rest.cut(' ').0.to_int() else panic("no line")
      expect survey.rows[line - 2].cells.contains(",{guess.event},")
    }

    expect run_command("in -r reasons --stages order").exit_code == 0
  })
}

test "a sound history is never set aside, however little the dates tell" (
  plan: Plan,
  households: Few,
  seed: u32,
) with scenarios {
  var rng = random.new(seed)

  // A `missed` row has no say in the order, so a guess can go against it. See README.md.
  unlisted = Plan { ..plan, has_groups: true, is_listed: false, has_misses: false }
  survey = model.invent(unlisted, households, [], edit rng, dates_tell_order: false)
  with_files(survey.records(), reasons: survey.ranking, order: survey.order, () => {
    ended = run_command("in -r reasons --impossible list")
    if ended.exit_code == 0 {
      expect read_file("list") == "household,line,problem\n"
      return
    }

    // The stages that it asks about really come before the assignment.
    (_, some(named)) = ended.stderr.cut_text("{undated}:\n") else panic("another refusal")
    (before, _) = survey.order.cut_text("assigned")
    expect (ended.exit_code, ended.stdout) == (1, "") and read_file("list") is none
    expect not named.is_blank()
    expect ordering.parse(named).stages().all(stage => ordering.parse(before).stages().has(stage))
    picture = published.read_svg(run_command("in -r reasons --stages order").stdout)
    expect_figure(picture, survey, is_listed: true)
  })
}
