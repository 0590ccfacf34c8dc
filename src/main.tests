// These tests run the real main on a simulated machine. Those in main_no_plan.tests and
// main_warnings.tests share the helpers and sheets here.
import server/scenarios { CommandResult, run_command, start_command, write_file }
import ./farm { Kg }

const ingredients = "ingredient,price,protein\nbarley,1,100\nsoy,4,400\nfish,11,500\npeas,4,200\n"
pub const stages = "stage,early,late\nfeed,2,10\nmin protein,200,160\nmax% fish,30,\nbar soy,yes,\n"
pub const usual = "in.csv stages.csv --batch 100 --step 2.5 --blend-step 10"
pub const small_plan: Str = embed "../test/small_plan.txt"

pub const barley_and_soy = "ingredient,price,protein\nbarley,1,100\nsoy,4,400\n"
pub const with_premix = "ingredient,price,protein\nbarley,1.5,100\nsoy,3.1,460\npremix,18,0\n"
pub const needing_protein = "stage,early,late\nfeed,2,10\nmin protein,200,120\n"

pub fn needing_premix(most: Int) -> Text {
  "stage,early,late\nfeed,4,16\nmin protein,220,165\nmin% premix,4,4\nmax% premix,{most},{most}\n"
}

pub fn with_tool(scene: fn()) {
  scenarios.run(
    main,
    autostart: false,
    files: [("in.csv", ingredients), ("stages.csv", stages)],
    scene,
  )
}

// Runs the tool on these sheets, in place of the usual ones.
pub fn run_on(listed: Str, needs: Str, options: Str) -> CommandResult {
  write_file("in.csv", listed)
  write_file("stages.csv", needs)
  run_command("in.csv stages.csv {options}")
}

pub fn refusal(exit_code: u8, message: Str) -> CommandResult {
  CommandResult { exit_code, stderr: "piglet-feed: {message}\n" }
}

test "prints the plan that was worked out by hand" with scenarios {
  with_tool(() => {
    expect run_command(usual) == CommandResult { stdout: small_plan }
  })
}

test "a silo that nobody draws on gets no mixing sheet" with scenarios {
  with_tool(() => {
    write_file("stages.csv", "stage,a,b\nfeed,1,2\nmin protein,160,160")
    expect run_command(usual).stdout.contains("Silo B isn't needed.")
  })
}

test "a level is shown to as many places as its limit" with scenarios {
  with_tool(() => {
    write_file("in.csv", "navn;price;selen\nbyg;1,5;0,3541")
    write_file("stages.csv", "fase;uge 1\nfeed;1\nmin selen;0,354")
    expect run_command(usual).stdout.contains("selen  0.354\n")
  })
}

test "a mistake in a sheet is reported with its file and line" with scenarios {
  with_tool(() => {
    write_file("stages.csv", "{stages}bar oats,yes,")
    expect run_command(usual) == refusal(2, "stages.csv, line 6: no ingredient is named \"oats\"")
    expect run_command("x y --batch 1 --step 1") == refusal(2, "x: no such file or folder")
  })
}

test "equipment that can't make a batch or a blend is refused" with scenarios {
  (options, message) = each(
    ("--batch 100 --step 3", "--batch must be a whole number of --step"),
    ("--batch 0 --step 1", "--batch: must be from 0.001 to 100000 kg"),
    ("--batch 2,5 --step 1", "--batch has to be a number with at most 3 decimal places"),
    ("--batch 100 --step 0", "must be from 0.001 to 100000 kg"),
    ("--batch 100 --step 1 --blend-step 3", "must divide 100"),
    ("--batch 100 --step 1 --blend-step 0", "must divide 100"),
  )
  with_tool(() => {
    outcome = run_command("in.csv stages.csv {options}")
    expect outcome.exit_code == 2 and outcome.stderr.contains(message)
  })
}

test "lost output is reported" with scenarios {
  with_tool(() => {
    process = start_command(usual)
    process.close_output()
    expect process.wait_for_exit(1m) == 3
  })
}

const twenty_steps: Str = embed "../test/reports/twenty_steps.txt"

test "a batch of few steps gets the cheapest plan" with scenarios {
  listed = "name,price,n0,n1,n2\ni0,1.77,97,81,19\ni1,1.01,39,29,80\ni2,6.27,54,69,21\n"
  needs = """
    name,s0,s1,s2
    feed,2,2,2
    min n0,,46,51
    max n0,,,58
    min n1,54,52,50
    max n1,,58,
    min n2,39,41,38
    max n2,45,43,
    """
  with_tool(() => {
    expect run_on(listed, needs, "--batch 20 --step 1") == CommandResult { stdout: twenty_steps }
  })
}

const eight_sacks: Str = embed "../test/reports/eight_sacks.txt"

test "a farm that mixes whole sacks gets a plan if there is one" with scenarios {
  listed = "name,price,n0,n1,n2\ni0,8.44,4,2,18\ni1,6.23,20,7,88\ni2,5.3,30,87,47\n"
  needs = """
    name,s0,s1,s2,s3
    feed,4,8,7,8
    min n0,22,22,,15
    max n0,,,25,20
    min n1,60,58,58,
    max n1,61,64,60,37
    min n2,49,49,48,47
    max n2,,,,52
    """
  with_tool(() => {
    expect run_on(listed, needs, "--batch 200 --step 25") == CommandResult { stdout: eight_sacks }
  })
}

const sixteen_sacks: Str = embed "../test/reports/sixteen_sacks.txt"

test "a farm that mixes whole sacks gets the highest quote" with scenarios {
  listed = """
    ingredient,price,energy,protein,lysine,calcium
    barley,1.37,1.05,95,2.6,0.5
    soy,3.44,0.94,460,25,3.4
    concentrate,9.97,1.3,300,38,40
    fish,13.80,1.15,700,49,32
    """
  needs = """
    stage,6-9 kg,9-15 kg,15-30 kg
    feed,4,10,26
    min lysine,11.8,11.1,10.3
    max protein,183,195,192
    min calcium,6.5,7,6.5
    max% soy,5,16,26
    """
  with_tool(() => {
    expect run_on(listed, needs, "--batch 400 --step 25") == CommandResult { stdout: sixteen_sacks }
  })
}

test "a batch of 2.000 isn't taken for 2 kg" with scenarios {
  // With the second step, 2 kg isn't a whole number of steps, but that's not the farmer's mistake.
  options = each("--batch 2.000 --step 0.5", "--step 25 --batch=2.000")
  message = "--batch: the point could be a thousands separator. 2000 or 2 would be clear"
  with_tool(() => {
    expect run_on(with_premix, needing_premix(5), options) == refusal(2, "{message} (see --help)")
  })
}

// The number with a point between its thousands, as a Dane writes it.
fn in_danish(kg: Int) -> Text { kg.with_commas().replace(",", ".") }

fn batch_on_sheet(batch: Str) -> Weight? {
  outcome = run_on("name,price\noats,1", "stage,a\nfeed,1", "--batch {batch} --step 0.001")
  Weight.of(try Kg.read(try outcome.stdout.words().get(5)))
}

type Thousands = Int where 1000 <= it <= 100_000

test "a batch with a point between its thousands is refused, and told two clear ways" (
  kg: Thousands,
) with scenarios {
  with_tool(() => {
    outcome = run_command("in.csv stages.csv --batch {in_danish(kg)} --step 0.001")
    expect outcome.exit_code == 2 and outcome.stdout.is_empty()
    advice = outcome.stderr.cut_text("thousands separator. ").1 else panic("it says why")
    [large, "or", small, ..] = advice.words().list() else panic("it suggests two ways")
    expect batch_on_sheet(large) == Kg(kg) and batch_on_sheet(small) == Kg.units(kg)
  })
}

test "no other way to write a batch is refused" with scenarios {
  whole = each("", "0", "2", "02", "25", "250", "025", "1000")
  batch = "{whole}.{each("5", "00", "60", "600", "000", "5000")}"
  could_be_thousands = ["2", "25", "250"].has(whole) and batch.size == whole.size + 4
  meant = Weight.of(Kg.read(batch) else panic("it's a number"))
  with_tool(() => {
    expect batch_on_sheet(batch) == if could_be_thousands { none } else { meant }
  })
}

test "a step may have three decimals" with scenarios {
  with_tool(() => {
    expect run_command(usual.replace("2.5", "2.500")) == CommandResult { stdout: small_plan }
  })
}

const least_and_most: Str = embed "../test/reports/least_and_most.txt"

test "the plan and its quotes keep to each least and most" with scenarios {
  listed = """
    ingredient;price;Least KG;protein;most kg
    barley;1,5;;100;
    soy;3,1;0;450;50
    fish;11;30;700;
    peas;2,6;60;220;
    """
  needs = "stage;early;middle;late\nfeed;2;6;10\nmin protein;215;185;160\n"
  with_tool(() => {
    expect run_on(listed, needs, "--batch 200 --step 10")
      == CommandResult { stdout: least_and_most }
  })
}

test "a least above its most is refused" with scenarios {
  listed = "ingredient,price,protein,least kg,most kg\nbarley,1,100,,\nsoy,4,400,50,40\n"
  with_tool(() => {
    expect run_on(listed, needing_protein, "--batch 100 --step 5")
      == refusal(2, "in.csv, line 3: soy: its least kg is above its most kg")
  })
}

test "a step of 0 is refused" with scenarios {
  listed = "ingredient,price,protein,step kg\nbarley,1,100,0\nsoy,4,400,\n"
  message = "expected a number from 0.001 to 100000 with at most 3 decimals, but found \"0\""
  with_tool(() => {
    expect run_on(listed, needing_protein, "--batch 100 --step 5")
      == refusal(2, "in.csv, line 2: barley, step kg: {message}")
  })
}

const by_hand: Str = embed "../test/reports/by_hand.txt"

test "what's weighed by hand comes last, and isn't on the scale" with scenarios {
  listed = """
    ingredient,price,step kg,protein,lysine
    L-lysine,12.50,0.5,950,780
    soy,3.05,0.5,460,25
    barley,1.51,,95,2.6
    """
  needs = "stage,early,middle,late\nfeed,3,8,15\nmin protein,190,175,160\nmin lysine,19,14,10\n"
  with_tool(() => {
    expect run_on(listed, needs, "--batch 30 --step 5") == CommandResult { stdout: by_hand }
  })
}

test "weights get the most decimals that any step needs, used or not" with scenarios {
  (own, step, shown) = each(("0.25", "1", "2.00"), ("2", "0.5", "2.0"), ("1.000", "1", "2"))
  listed = "name,price,step kg\noats,1,\nrye,2,{own}"
  with_tool(() => {
    lines = run_on(listed, "stage,a\nfeed,1", "--batch 2 --step {step}").stdout
      .lines()
      .map(line => copy line)
    expect lines[0].contains(" {shown} kg ") and lines[2].words().list() == ["oats", shown, shown]
  })
}

const trickle: Str = embed "../test/reports/trickle.txt"
const no_trickle: Str = embed "../test/reports/no_trickle.txt"

test "a least share shuts off a trickle, and is 1 by default" with scenarios {
  needs = "stage,early,middle,late\nfeed,2,5,8\nmin protein,218,210,152\n"
  (option, stdout) =
    each((" --least-share 10", no_trickle), (" --least-share 1", trickle), ("", trickle))
  with_tool(() => {
    expect run_on(barley_and_soy, needs, "--batch 100 --step 10{option}")
      == CommandResult { stdout }
  })
}

const just_the_least_share: Str = embed "../test/reports/just_the_least_share.txt"

test "either silo may give just the least share" with scenarios {
  needs = "stage,early,middle,late\nfeed,4,5,7\nmin protein,238,210,142\n"
  with_tool(() => {
    expect run_on(barley_and_soy, needs, "--batch 100 --step 10 --least-share 10")
      == CommandResult { stdout: just_the_least_share }
  })
}

const least_share_by_hand: Str = embed "../test/reports/least_share_by_hand.txt"

test "a least share goes with weighing by hand" with scenarios {
  listed = "ingredient,price,protein,step kg\nbarley,1,100,\nsoy,4,400,10\n"
  needs = "stage,early,middle,late\nfeed,1,5,6\nmin protein,248,234,228\n"
  with_tool(() => {
    expect run_on(listed, needs, "--batch 100 --step 5 --least-share 7")
      == CommandResult { stdout: least_share_by_hand }
  })
}

const least_share_between_steps: Str = embed "../test/reports/least_share_between_steps.txt"

test "a least share needn't be a multiple of the blend step" with scenarios {
  needs = "stage,early,middle,late\nfeed,2,5,8\nmin protein,280,260,250\n"
  with_tool(() => {
    expect run_on(barley_and_soy, needs, "--batch 100 --step 10 --blend-step 20 --least-share 30")
      == CommandResult { stdout: least_share_between_steps }
  })
}

test "a least share is a whole number from 1 to 50" with scenarios {
  value = each("0", "51", "7.5", "-1", "10%", "ten", "", "99999999999999999999")
  with_tool(() => {
    outcome = run_command("{usual} --least-share {value}")
    expect outcome.exit_code == 2 and outcome.stdout.is_empty()
    expect outcome.stderr.contains("--least-share")
    expect run_command("{usual} --least-share 50") == CommandResult { stdout: small_plan }
  })
}

test "the help describes the least share" with scenarios {
  with_tool(() => {
    expect run_command("--help").stdout.contains("--least-share PERCENT  the least that a silo")
  })
}

const misspelled_most = """
  ingredient,price,protein g/kg,minerals,most (kg)
  barley,1,100,20,100
  soy,4,400,60,10
  fish,11,500,150,100
  peas,4,200,30,100
  """
const most_kept: Str = embed "../test/reports/most_kept.txt"

test "a misspelled weighing column is refused, and kept to once it's mended" with scenarios {
  heading = each("most (kg)", "Max_kg")
  needs = stages.replace("protein", "protein g/kg")
  options = "--batch 100 --step 5"
  message = "in.csv, line 1: \"{heading}\" looks like a weighing column, "
    + "which must be headed \"step kg\", \"least kg\" or \"most kg\""
  with_tool(() => {
    expect run_on(misspelled_most.replace("most (kg)", heading), needs, options)
      == refusal(2, message)
    expect run_on(misspelled_most.replace("most (kg)", "most kg"), needs, options)
      == CommandResult { stdout: most_kept }
  })
}

const one_feed: Str = embed "../test/reports/one_feed.txt"

test "one feed may suit every stage" with scenarios {
  needs = "stage,early,late\nfeed,2,10\nmin protein,160,155\nmax protein,165,165\n"
  with_tool(() => {
    expect run_on(barley_and_soy, needs, "--batch 100 --step 10 --blend-step 100")
      == CommandResult { stdout: one_feed }
  })
}

const falling_dose: Str = embed "../test/reports/falling_dose.txt"

test "a fixed dose may fall from stage to stage, on a farm that isn't small" with scenarios {
  listed = "ingredient,price,protein\nbarley,1.5,100\npremix,18,0\n"
  needs = "stage,early,middle,late\nfeed,2,5,10\nmin% premix,9,6.13,2\nmax% premix,9,6.13,2\n"
  with_tool(() => {
    expect run_on(listed, needs, "--batch 100 --step 1") == CommandResult { stdout: falling_dose }
  })
}

const large_leasts: Str = embed "../test/reports/large_leasts.txt"

test "each least may be half a batch, on a farm that isn't small" with scenarios {
  listed = "ingredient,price,protein,least kg\nbarley,1.5,100,50\nsoy,3.1,450,50\npeas,2.4,220,50\n"
  needs = "stage,early,middle,late\nfeed,2,5,10\nmin protein,230,191,163\n"
  with_tool(() => {
    expect run_on(listed, needs, "--batch 100 --step 1") == CommandResult { stdout: large_leasts }
  })
}

const negative_contents: Str = embed "../test/reports/negative_contents.txt"

test "a Danish spreadsheet may have negative contents and limits" with scenarios {
  listed = "\u{feff}ingredient;price;protein;balance\r\n"
    + "barley;1,5;100;20,5\r\nsoy;3,1;450;480\r\nacid salt;6,125;0;-9000\r\n"
  needs = "\u{feff}stage;early;late\r\n"
    + "feed;2,5;10\r\nmin protein;200;160\r\nmax balance;-150,125;90\r\n"
  with_tool(() => {
    expect run_on(listed, needs, "--batch 500 --step 10")
      == CommandResult { stdout: negative_contents }
  })
}

test "a point in a sheet with semicolons is refused" with scenarios {
  needs = "stage;early;late\nfeed;2;10\nmin protein;200.000;160\n"
  message = "stages.csv, line 3: min protein, early: \"200.000\" has a point, "
    + "but a file with semicolons has decimal commas"
  with_tool(() => {
    expect run_on(barley_and_soy, needs, "--batch 100 --step 5") == refusal(2, message)
  })
}
