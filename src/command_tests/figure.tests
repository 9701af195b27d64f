// The figure's page, its endings and the direction of its labels.
import server/scenarios { CommandResult, read_file, run_command, write_file }
import ../main { with_files }
import ../test_helpers/legible
import ../test_helpers/published
import ../test_helpers/reading
import ../test_helpers/samples { records }

test "the title and the paper can be chosen" with scenarios {
  with_files(records(["screened"]), () => {
    picture = run_command("in --title Flow --paper letter --landscape").stdout
    expect picture.contains(`width="792pt" height="612pt"`) and picture.contains(">Flow</text>")
    expect run_command("--help").stdout.contains("usage")
  })
}

test "a figure that's too small to read comes with a warning" with scenarios {
  households = List.filled_by(each(20, 60), n => "assigned Group {n}")
  with_files(records(households), () => {
    drawn = run_command("in")
    expect drawn.exit_code == 0 and drawn.stdout.count(">Assigned<") == households.size
    expect drawn.stderr.starts_with("surveyflow: to fit the page, the text is only")
  })
}

test "only the study's last stage says that households finished" with scenarios {
  with_files(records(["assigned X; interviewed 1; interviewed 2", "assigned Y"]), () => {
    figure = published.read_svg(run_command("in").stdout).figure
    expect reading.shown(figure).has("Y: No later record 1")
    expect reading.shown(figure).has("X / Round 2: Finished here 1")

    write_file("order", "assigned\ninterviewed,1\ninterviewed,2\ninterviewed,3\n")
    expect not run_command("in --stages order").stdout.contains("Finished here")
  })
}

test "a stage that only an impossible history reached isn't the last" with scenarios {
  sound = "interviewed 1; interviewed 2"
  with_files(records([sound, sound, "interviewed 2; interviewed 1; interviewed 3"]), () => {
    figure = published.read_svg(run_command("in").stdout).figure
    expect reading.shown(figure).has("Round 2: Finished here 2")
  })
}

// This is Hebrew for "severe COVID illness".
const severe_covid = "מחלת COVID קשה"

test "a right-to-left reason with a Latin word in it is drawn right to left" with scenarios {
  with_files(records(["left {severe_covid}"]), reasons: severe_covid, () => {
    expect run_command("in --reasons reasons --out figure") == CommandResult {}
    picture = read_file("figure") else panic("no figure")
    turned = picture.lines().filter(line => line.contains(`direction="rtl"`))
    expect turned.size == 1 and turned[0].ends_with(">{severe_covid}</text>")
  })
}

// A word with no letter has no direction.
table Word | text: Str                | is_right_to_left: Bool? {
  hebrew   | "מחלת"                   | true
  arabic   | "(مرض)"                  | true
  long     | "אבגדהוזחטיכלמנסעפצקרשת" | true
  latin    | "COVID"                  | false
  greek    | "νόσος"                  | false
  number   | "19"                     | none
  digits   | "٣٤"                     | none
}

type Words = List<Word> where 1 <= it.size <= 20

type Use = title | group | screening | round | omitted_round | leaving | missing

test "a label runs from right to left just if its first letter does, and hides nothing" (
  words: Words,
  use: Use,
) with scenarios {
  name = words.map(word => word.text).join(" ")
  (events, options): (Text, Text) = match use {
    :title => ("screened", "--title '{name}'")
    :group => ("screened; assigned {name}", "")
    :screening => ("screened {name}", "")
    :round => ("screened; interviewed {name}", "")
    :omitted_round => ("screened; interviewed {name}", "--omit '{name}'")
    :leaving => ("screened; left {name}", "")
    :missing => ("screened; missed 1:{name}", "")
  }

  with_files(
    records([events, if use == :missing { "screened; interviewed 1" } else { "screened" }]),
    reasons: name,
    () => {
      source = run_command("in -r reasons {options}").stdout
      is_turned = words.filter_map(word => word.is_right_to_left).first() == true
      expect published.right_to_left_text(source).replace(" ", "")
        == if is_turned { name.replace(" ", "") } else { "" }
      picture = published.read_svg(source)
      legible.expect_nothing_hidden(picture.figure)
      picture.expect_on_sheet()
    },
  )
}

const every_part: Str = embed "every_part.svg"

test "a figure with every kind of box, route and label is drawn exactly" with scenarios {
  last_round = "סבב T3 אחרון"
  histories = """
    household,date,event,detail,reason
    A,2025-01-02,screened,,
    A,2025-01-09,assigned,Visits,
    A,2025-02-01,interviewed,1,
    A,2025-05-01,interviewed,2,
    A,2025-08-01,interviewed,{last_round},
    B,2025-01-02,screened,,
    B,2025-01-09,assigned,Visits,
    B,2025-02-01,missed,1,Away
    B,2025-05-01,interviewed,2,
    C,2025-01-02,screened,,
    C,2025-01-09,assigned,Usual care,
    C,2025-02-01,interviewed,1,
    C,2025-05-01,missed,2,
    D,2025-01-02,screened,,
    D,2025-01-09,assigned,Usual care,
    D,2025-02-01,interviewed,1,
    D,2025-05-01,interviewed,2,
    E,2025-01-03,left,{severe_covid},
    F,2025-01-02,screened,,
    X,soon,screened,,

    """
  with_files(histories, reasons: "{severe_covid}\nAway\n", () => {
    page = "--title 'Flow of households' --paper letter --landscape"
    drawn = run_command("in -r reasons --omit '{last_round}' {page}")
    expect (drawn.exit_code, drawn.stdout) == (0, every_part)
    expect drawn.stderr.contains("X, line 21")
  })
}
