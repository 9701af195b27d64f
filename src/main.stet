// The command line and its files. No other module reads or writes anything.
import cli
import csv
import io
import system
import ./boxless
import ./cleaning
import ./designs { Design }
import ./diagram { Diagram }
import ./doubts { Doubts }
import ./history { History }
import ./history_file
import ./household_table
import ./ordering
import ./page { Page, Paper }
import ./reasons
import ./study { Impossible, Study }
import ./svg

// Draws a survey's participant flow figure as SVG. HISTORIES is a CSV file, or - for standard
// input, with the columns household, date, event and detail, and optionally reason.
data Options {
  histories: cli.FileOrDash,
  // the reasons for leaving or missing a round, one on each line, highest first
  reasons: cli.File?,
  stages: cli.File?,      // the stages in order, in place of discovering it
  omit: List<Text>,       // leave this round out of the figure or the table
  out: cli.File?,         // save the figure or the table here, in place of printing it
  impossible: cli.File?,  // save the impossible histories here as CSV, in place of reporting them
  title: Text = "",       // a title above the figure
  paper: Paper = :a4,
  landscape: Bool,  // turn the paper on its side
  is_table: Bool,   // make a CSV table with a row for each household, in place of the figure
}

Options is cli.Cli {
  histories as "HISTORIES",
  reasons as "-r --reasons",
  omit as "--omit ROUND",
  out as "-o --out",
  paper as "--paper",
  is_table as "--table"
}

table Trouble | exit_code: u8 {
  bad_data    | 1
  bad_request | 2
  lost_output | 3
}

data Stop { trouble: Trouble, message: Text }

type Product = figure(Page) | household_table(Text)

fn main() -> u8 {
  options = cli.read<Options>("surveyflow") catch e { return cli.report(e) }
  run(options) catch stop {
    tell(stop.message)
    return stop.trouble.exit_code
  }

  0
}

fn run(options: Options) {
  // Nothing comes out of a doubtful guess or a missed round with no box, and no figure or table
  // without its list of impossible histories.
  claim before list_impossible(_, _) { doubts.check returned _ }
  claim before list_impossible(_, _) { boxless.check returned _ }
  claim before write_product(_, _) { list_impossible returned _ }
  claim never uses Stdout except [list_impossible, write_product]
  claim never uses files except [files.read, list_impossible, write_product]

  // On some systems, standard input's file can't be told once it's read.
  refuse_overwrites(options)
  histories = read_histories(options.histories)
  design = read_design(histories, options)
  found = checked_study(histories, design)
  product: Product = if options.is_table {
    :household_table(household_table.render(histories, design, found))
  } else {
    :figure(lay_out(Diagram.of(found), options))
  }

  list_impossible(found.impossible, options.impossible)
  refuse_overwrites(options)  // A new list can only be recognized now that it exists.
  write_product(product, options.out)
}

fn read_design(histories: [History], options: Options) -> Design {
  ranking = if options.reasons is some(file) { read_ranking(file) } else { List<Text>() }
  listed: ordering.Order? = if options.stages is some(file) { read_order(file) } else { none }
  omitted = ordering.rounds_named(options.omit, histories, listed) catch e {
    names = e.names.map(name => "\"{name}\"").join(", ")
    fail Stop {
      trouble: :bad_request,
      message: "--omit takes a round that's in the histories or the --stages file, and not {names}",
    }
  }

  Design.of(histories, ranking, listed, omitted) catch e {
    message = match e {
      designs.IncompleteList(:unranked(names)) => ask_to_rank(names, histories)
      designs.IncompleteList(:unlisted(missing)) =>
        "add these to the --stages file:\n{ordering.as_lines(missing, histories)}"
      ordering.Unsettled(unsettled) => "the histories disagree on the order of these stages, so list all the stages in a --stages file:\n{ordering.as_lines(unsettled.stages, histories)}"
    }

    fail Stop { trouble: :bad_data, message }
  }
}

fn checked_study(histories: [History], design: Design) -> Study {
  found = Study.of(histories, design)
  doubts.check(histories, design, found.impossible) catch e {
    fail Stop { trouble: :bad_data, message: explain(e, histories) }
  }

  boxless.check(histories, design, found.flow) catch e {
    rounds = e.rows.map(row => row.message()).join("\n")
    fail Stop {
      trouble: :bad_data,
      message: "no counted household was interviewed at these rounds, so they have no box to show who missed them:\n{rounds}",
    }
  }

  found
}

fn ask_to_rank(names: [Text], histories: [History]) -> Text {
  is_for_a_miss = histories.any(record => {
    record.misses.any(miss => miss.reason is some(reason) and names.has(reason))
  })

  purpose = if is_for_a_miss { "missing a round or leaving" } else { "leaving" }
  "rank these reasons for {purpose} in the --reasons file, highest first:\n{names.join("\n")}"
}

fn explain(found: Doubts, histories: [History]) -> Text {
  var messages = found.costs.map(cost => cost.message())
  if not found.undated.is_empty() {
    messages.push(
      "households without a group have these stages, and no dates put them after the assignment, so list all the stages in a --stages file:\n{ordering.as_lines(found.undated, histories)}"
    )
  }

  messages.join("\n")
}

fn lay_out(plan: Diagram, options: Options) -> Page {
  sheet = options.paper.sheet(options.landscape)
  Page.of(plan, cleaning.tidy(options.title), sheet) catch page.TooLarge(_) {
    size = "{plan.row_count.with_noun("row")} and {plan.group_count.with_noun("group")}"
    fail Stop { trouble: :bad_data, message: "the figure is too large for a page, with {size}" }
  }
}

fn read_histories(file: cli.FileOrDash) -> List<History> {
  text = read_text(file.path(), file.text())
  history_file.parse(text) catch e {
    fail mistake_in(file.text(), match e {
      history_file.FileError(mistake) => mistake.message()
      csv.ParseError(mistake) => "{mistake}"
    })
  }
}

fn read_ranking(file: cli.File) -> List<Text> {
  text = read_text(file.path(), file.text())
  reasons.parse(text) catch e {
    fail mistake_in(file.text(), "\"{e.reason}\" is ranked twice")
  }
}

fn read_order(file: cli.File) -> ordering.Order {
  text = read_text(file.path(), file.text())
  ordering.parse(text) catch e {
    fail mistake_in(file.text(), match e {
      ordering.BadList(mistake) => "line {mistake.line}: {mistake.message}"
      csv.ParseError(mistake) => "{mistake}"
    })
  }
}

fn read_text(path: Path?, name: Str) -> Text {
  bytes = io.reader_or_stdin(path).read_all() catch e {
    fail Stop { trouble: :bad_request, message: "{e}" }
  }

  bytes.into_text() else fail mistake_in(name, "it isn't UTF-8 text")
}

fn mistake_in(name: Str, mistake: Str) -> Stop {
  Stop { trouble: :bad_data, message: "{name}: {mistake}" }
}

// A file that the run reads or writes.
data UsedFile { name: Text, stat: io.Stat? }

fn refuse_overwrites(options: Options) {
  histories = named_file(options.histories.file(), :bad_request) else standard_input()
  inputs = [options.reasons, options.stages].filter_map(file => named_file(file, :bad_request))
  figure = named_file(options.out, :lost_output) else stream("standard output", "/dev/stdout")
  list = named_file(options.impossible, :lost_output) else stream("standard error", "/dev/stderr")
  if options.out is not none { figure.refuse_to_replace(inputs + [histories, list]) }
  if options.impossible is not none { list.refuse_to_replace(inputs + [histories, figure]) }
}

// A pipe or a device isn't replaced by a save, so it can be shared.
fn UsedFile.refuse_to_replace(self, others: [UsedFile]) {
  for other in others {
    (some(saved), some(kept)) = (@stat, other.stat) else continue
    if saved.kind == :file and saved.is_same_file(kept) {
      fail Stop { trouble: :bad_request, message: "saving {@name} would overwrite {other.name}" }
    }
  }
}

fn named_file(file: cli.File?, trouble: Trouble) -> UsedFile? {
  given = try file
  stat = io.stat(given.path()) catch e { fail Stop { trouble, message: "{e}" } }
  UsedFile { name: given.text(), stat }
}

// stat_file works on any system, but not for a file that's partly read or open for writing too.
fn standard_input() -> UsedFile {
  name = "standard input"
  :ok(stat) = system.Stdin.stat_file() else return stream(name, "/dev/stdin")
  UsedFile { name, stat }
}

// Not every system lets a program look up its own streams, and that's no reason to stop.
fn stream(name: Str, path: Path) -> UsedFile {
  UsedFile { name, stat: io.stat(path) catch _ { none } }
}

// The file is written even if it has no rows, so that an earlier run's list can't pass for this
// one's.
fn list_impossible(impossible: [Impossible], file: cli.File?) {
  claim if succeeds and file is not none { io.save_or_print returned _ }
  claim if succeeds and file is none and not impossible.is_empty() { Stderr.write returned :done }

  summary = "{impossible.size.with_noun("impossible history", "impossible histories")} set aside"
  if file is some(named) {
    var writer = csv.Writer.for_people(',', line_ending: :lf)
    writer.write_row(["household", "line", "problem"])
    for each in impossible {
      writer.write_row([each.household[..], "{each.fault.line()}", each.problem[..]])
    }

    write(writer.take_text(), named.path())
    if not impossible.is_empty() { tell("{summary}, and listed in {named.text()}") }
  } else if not impossible.is_empty() {
    lines = impossible.map(each => "{each.household}, line {each.fault.line()}: {each.problem}")
    report("{summary}:", lines)
  }
}

// Unlike `tell`, this fails if standard error doesn't take the text.
fn report(heading: Str, lines: [Text]) {
  var text = "surveyflow: {heading}\n"
  for line in lines { text.add("{system.unquoted_line(line)}\n") }
  if Stderr.write(text) is :failed(_) {
    fail Stop { trouble: :lost_output, message: "the list of impossible histories was lost" }
  }
}

fn write_product(product: Product, file: cli.File?) {
  match product {
    :household_table(text) => write(text, file?.path())
    :figure(finished) => {
      write(svg.render(finished), file?.path())
      if not finished.is_readable() {
        tell("to fit the page, the text is only {finished.text_points().to_fixed(1)} points")
      }
    }
  }
}

fn write(text: Str, path: Path?) {
  io.save_or_print(path, add => add(text)) catch e {
    fail Stop { trouble: :lost_output, message: "{e}" }
  }
}

// A message may quote the options, and print_error would keep their color codes.
fn tell(message: Str) {
  lines: List<Text> = message.lines().map(line => "{system.unquoted_line(line)}")
  io.print_error("surveyflow: {lines.join("\n")}")
}
