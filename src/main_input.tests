// Runs the real main on options and sheets that it has to refuse, or could misread.
import server/scenarios { CommandResult, run_command, write_file }
import ./farm { Kg, Weight }
import ./main {
  barley_and_soy, needing_premix, needing_protein, refusal, run_on, small_plan, stages, usual,
  with_premix, with_tool,
}

// The options

test "equipment that can't make a batch or a blend is refused" with scenarios {
  (options, message) = each(
    ("--batch 100 --step 3", "--batch must be a whole number of --step"),
    ("--batch 0 --step 1", "--batch: must be from 0.001 to 100000 kg"),
    ("--batch 2,5 --step 1", "--batch has to be a number with at most 3 decimal places"),
    ("--batch 100 --step 0", "must be from 0.001 to 100000 kg"),
    ("--batch 100 --step 1 --blend-step 3", "must divide 100"),
    ("--batch 100 --step 1 --blend-step 0", "must divide 100"),
  )
  with_tool(() => {
    outcome = run_command("in.csv stages.csv {options}")
    expect outcome.exit_code == 2 and outcome.stderr.contains(message)
  })
}

test "a batch of 2.000 isn't taken for 2 kg" with scenarios {
  // With the second step, 2 kg isn't a whole number of steps, but that's not the farmer's mistake.
  options = each("--batch 2.000 --step 0.5", "--step 25 --batch=2.000")
  message = "--batch: the point could be a thousands separator. 2000 or 2 would be clear"
  with_tool(() => {
    expect run_on(with_premix, needing_premix(5), options) == refusal(2, "{message} (see --help)")
  })
}

// The number with a point between its thousands, as a Dane writes it.
fn in_danish(kg: Int) -> Text { kg.with_commas().replace(",", ".") }

fn batch_on_sheet(batch: Str) -> Weight? {
  outcome = run_on("name,price\noats,1", "stage,a\nfeed,1", "--batch {batch} --step 0.001")
  Weight.of(try Kg.read(try outcome.stdout.words().get(5)))
}

type Thousands = Int where 1000 <= it <= 100_000

test "a batch with a point between its thousands is refused, and told two clear ways" (
  kg: Thousands,
) with scenarios {
  with_tool(() => {
    outcome = run_command("in.csv stages.csv --batch {in_danish(kg)} --step 0.001")
    expect outcome.exit_code == 2 and outcome.stdout.is_empty()
    advice = outcome.stderr.cut_text("thousands separator. ").1 else panic("it says why")
    [large, "or", small, ..] = advice.words().list() else panic("it suggests two ways")
    expect batch_on_sheet(large) == Kg(kg) and batch_on_sheet(small) == Kg.units(kg)
  })
}

test "no other way to write a batch is refused" with scenarios {
  whole = each("", "0", "2", "02", "25", "250", "025", "1000")
  batch = "{whole}.{each("5", "00", "60", "600", "000", "5000")}"
  could_be_thousands = ["2", "25", "250"].has(whole) and batch.size == whole.size + 4
  meant = Weight.of(Kg.read(batch) else panic("it's a number"))
  with_tool(() => {
    expect batch_on_sheet(batch) == if could_be_thousands { none } else { meant }
  })
}

test "a step may have three decimals" with scenarios {
  with_tool(() => {
    expect run_command(usual.replace("2.5", "2.500")) == CommandResult { stdout: small_plan }
  })
}

test "a least share is a whole number from 1 to 50" with scenarios {
  value = each("0", "51", "7.5", "-1", "10%", "ten", "", "99999999999999999999")
  with_tool(() => {
    outcome = run_command("{usual} --least-share {value}")
    expect outcome.exit_code == 2 and outcome.stdout.is_empty()
    expect outcome.stderr.contains("--least-share")
    expect run_command("{usual} --least-share 50") == CommandResult { stdout: small_plan }
  })
}

test "the help describes the least share" with scenarios {
  with_tool(() => {
    expect run_command("--help").stdout.contains("--least-share PERCENT  the least that a silo")
  })
}

// The sheets

test "a mistake in a sheet is reported with its file and line" with scenarios {
  with_tool(() => {
    write_file("stages.csv", "{stages}bar oats,yes,")
    expect run_command(usual) == refusal(2, "stages.csv, line 6: no ingredient is named \"oats\"")
    expect run_command("x y --batch 1 --step 1") == refusal(2, "x: no such file or folder")
  })
}

const negative_contents: Str = embed "../test/reports/negative_contents.txt"

test "a Danish spreadsheet may have negative contents and limits" with scenarios {
  listed = "\u{feff}ingredient;price;protein;balance\r\n"
    + "barley;1,5;100;20,5\r\nsoy;3,1;450;480\r\nacid salt;6,125;0;-9000\r\n"
  needs = "\u{feff}stage;early;late\r\n"
    + "feed;2,5;10\r\nmin protein;200;160\r\nmax balance;-150,125;90\r\n"
  with_tool(() => {
    expect run_on(listed, needs, "--batch 500 --step 10")
      == CommandResult { stdout: negative_contents }
  })
}

test "a point in a sheet with semicolons is refused" with scenarios {
  needs = "stage;early;late\nfeed;2;10\nmin protein;200.000;160\n"
  message = "stages.csv, line 3: min protein, early: \"200.000\" has a point, "
    + "but a file with semicolons has decimal commas"
  with_tool(() => {
    expect run_on(barley_and_soy, needs, "--batch 100 --step 5") == refusal(2, message)
  })
}

test "a least above its most is refused" with scenarios {
  listed = "ingredient,price,protein,least kg,most kg\nbarley,1,100,,\nsoy,4,400,50,40\n"
  with_tool(() => {
    expect run_on(listed, needing_protein, "--batch 100 --step 5")
      == refusal(2, "in.csv, line 3: soy: its least kg is above its most kg")
  })
}

test "a step of 0 is refused" with scenarios {
  listed = "ingredient,price,protein,step kg\nbarley,1,100,0\nsoy,4,400,\n"
  message = "expected a number from 0.001 to 100000 with at most 3 decimals, but found \"0\""
  with_tool(() => {
    expect run_on(listed, needing_protein, "--batch 100 --step 5")
      == refusal(2, "in.csv, line 2: barley, step kg: {message}")
  })
}

const misspelled_most = """
  ingredient,price,protein g/kg,minerals,most (kg)
  barley,1,100,20,100
  soy,4,400,60,10
  fish,11,500,150,100
  peas,4,200,30,100
  """
const most_kept: Str = embed "../test/reports/most_kept.txt"

test "a misspelled weighing column is refused, and kept to once it's mended" with scenarios {
  heading = each("most (kg)", "Max_kg")
  needs = stages.replace("protein", "protein g/kg")
  options = "--batch 100 --step 5"
  message = "in.csv, line 1: \"{heading}\" looks like a weighing column, "
    + "which must be headed \"step kg\", \"least kg\" or \"most kg\""
  with_tool(() => {
    expect run_on(misspelled_most.replace("most (kg)", heading), needs, options)
      == refusal(2, message)
    expect run_on(misspelled_most.replace("most (kg)", "most kg"), needs, options)
      == CommandResult { stdout: most_kept }
  })
}
