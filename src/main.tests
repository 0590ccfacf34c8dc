// These tests run the real main on a simulated machine, and check its plans and reports. Those in
// main_input.tests, main_no_plan.tests and main_warnings.tests share the helpers and sheets here.
import server/scenarios { CommandResult, run_command, start_command, write_file }

// README.md shows this run, and its report.
const ingredients: Str = embed "../example/sample_ingredients.csv"
pub const stages: Str = embed "../example/sample_stages.csv"
pub const usual = "in.csv stages.csv --batch 100 --step 2.5 --blend-step 10"
pub const small_plan: Str = embed "../test/small_plan.txt"

pub const barley_and_soy = "ingredient,price,protein\nbarley,1,100\nsoy,4,400\n"
pub const with_premix = "ingredient,price,protein\nbarley,1.5,100\nsoy,3.1,460\npremix,18,0\n"
pub const needing_protein = "stage,early,late\nfeed,2,10\nmin protein,200,120\n"

pub fn needing_premix(most: Int) -> Text {
  "stage,early,late\nfeed,4,16\nmin protein,220,165\nmin% premix,4,4\nmax% premix,{most},{most}\n"
}

pub fn with_tool(scene: fn()) {
  scenarios.run(
    main,
    autostart: false,
    files: [("in.csv", ingredients), ("stages.csv", stages)],
    scene,
  )
}

// Runs the tool on these sheets, in place of the usual ones.
pub fn run_on(listed: Str, needs: Str, options: Str) -> CommandResult {
  write_file("in.csv", listed)
  write_file("stages.csv", needs)
  run_command("in.csv stages.csv {options}")
}

pub fn refusal(exit_code: u8, message: Str) -> CommandResult {
  CommandResult { exit_code, stderr: "piglet-feed: {message}\n" }
}

// The report

test "prints the plan that was worked out by hand" with scenarios {
  with_tool(() => {
    expect run_command(usual) == CommandResult { stdout: small_plan }
  })
}

test "a silo that nobody draws on gets no mixing sheet" with scenarios {
  with_tool(() => {
    write_file("stages.csv", "stage,a,b\nfeed,1,2\nmin protein,160,160")
    expect run_command(usual).stdout.contains("Silo B isn't needed.")
  })
}

const one_feed: Str = embed "../test/reports/one_feed.txt"

test "one feed may suit every stage" with scenarios {
  needs = "stage,early,late\nfeed,2,10\nmin protein,160,155\nmax protein,165,165\n"
  with_tool(() => {
    expect run_on(barley_and_soy, needs, "--batch 100 --step 10 --blend-step 100")
      == CommandResult { stdout: one_feed }
  })
}

test "a level is shown to as many places as its limit" with scenarios {
  with_tool(() => {
    write_file("in.csv", "navn;price;selen\nbyg;1,5;0,3541")
    write_file("stages.csv", "fase;uge 1\nfeed;1\nmin selen;0,354")
    expect run_command(usual).stdout.contains("selen  0.354\n")
  })
}

const by_hand: Str = embed "../test/reports/by_hand.txt"

test "what's weighed by hand comes last, and isn't on the scale" with scenarios {
  listed = """
    ingredient,price,step kg,protein,lysine
    L-lysine,12.50,0.5,950,780
    soy,3.05,0.5,460,25
    barley,1.51,,95,2.6
    """
  needs = "stage,early,middle,late\nfeed,3,8,15\nmin protein,190,175,160\nmin lysine,19,14,10\n"
  with_tool(() => {
    expect run_on(listed, needs, "--batch 30 --step 5") == CommandResult { stdout: by_hand }
  })
}

test "weights get the most decimals that any step needs, used or not" with scenarios {
  (own, step, shown) = each(("0.25", "1", "2.00"), ("2", "0.5", "2.0"), ("1.000", "1", "2"))
  listed = "name,price,step kg\noats,1,\nrye,2,{own}"
  with_tool(() => {
    lines = run_on(listed, "stage,a\nfeed,1", "--batch 2 --step {step}").stdout
      .lines()
      .map(line => copy line)
    expect lines[0].contains(" {shown} kg ") and lines[2].words().list() == ["oats", shown, shown]
  })
}

test "lost output is reported" with scenarios {
  with_tool(() => {
    process = start_command(usual)
    process.close_output()
    expect process.wait_for_exit(1m) == 3
  })
}

// Batches of few steps

const twenty_steps: Str = embed "../test/reports/twenty_steps.txt"

test "a batch of few steps gets the cheapest plan" with scenarios {
  listed = "name,price,n0,n1,n2\ni0,1.77,97,81,19\ni1,1.01,39,29,80\ni2,6.27,54,69,21\n"
  needs = """
    name,s0,s1,s2
    feed,2,2,2
    min n0,,46,51
    max n0,,,58
    min n1,54,52,50
    max n1,,58,
    min n2,39,41,38
    max n2,45,43,
    """
  with_tool(() => {
    expect run_on(listed, needs, "--batch 20 --step 1") == CommandResult { stdout: twenty_steps }
  })
}

const eight_sacks: Str = embed "../test/reports/eight_sacks.txt"

test "a farm that mixes whole sacks gets a plan if there is one" with scenarios {
  listed = "name,price,n0,n1,n2\ni0,8.44,4,2,18\ni1,6.23,20,7,88\ni2,5.3,30,87,47\n"
  needs = """
    name,s0,s1,s2,s3
    feed,4,8,7,8
    min n0,22,22,,15
    max n0,,,25,20
    min n1,60,58,58,
    max n1,61,64,60,37
    min n2,49,49,48,47
    max n2,,,,52
    """
  with_tool(() => {
    expect run_on(listed, needs, "--batch 200 --step 25") == CommandResult { stdout: eight_sacks }
  })
}

const sixteen_sacks: Str = embed "../test/reports/sixteen_sacks.txt"

test "a farm that mixes whole sacks gets the highest quote" with scenarios {
  listed = """
    ingredient,price,energy,protein,lysine,calcium
    barley,1.37,1.05,95,2.6,0.5
    soy,3.44,0.94,460,25,3.4
    concentrate,9.97,1.3,300,38,40
    fish,13.80,1.15,700,49,32
    """
  needs = """
    stage,6-9 kg,9-15 kg,15-30 kg
    feed,4,10,26
    min lysine,11.8,11.1,10.3
    max protein,183,195,192
    min calcium,6.5,7,6.5
    max% soy,5,16,26
    """
  with_tool(() => {
    expect run_on(listed, needs, "--batch 400 --step 25") == CommandResult { stdout: sixteen_sacks }
  })
}

// Leasts, mosts and fixed doses

const least_and_most: Str = embed "../test/reports/least_and_most.txt"

test "the plan and its quotes keep to each least and most" with scenarios {
  listed = """
    ingredient;price;Least KG;protein;most kg
    barley;1,5;;100;
    soy;3,1;0;450;50
    fish;11;30;700;
    peas;2,6;60;220;
    """
  needs = "stage;early;middle;late\nfeed;2;6;10\nmin protein;215;185;160\n"
  with_tool(() => {
    expect run_on(listed, needs, "--batch 200 --step 10")
      == CommandResult { stdout: least_and_most }
  })
}

const large_leasts: Str = embed "../test/reports/large_leasts.txt"

test "each least may be half a batch, on a farm that isn't small" with scenarios {
  listed = "ingredient,price,protein,least kg\nbarley,1.5,100,50\nsoy,3.1,450,50\npeas,2.4,220,50\n"
  needs = "stage,early,middle,late\nfeed,2,5,10\nmin protein,230,191,163\n"
  with_tool(() => {
    expect run_on(listed, needs, "--batch 100 --step 1") == CommandResult { stdout: large_leasts }
  })
}

const falling_dose: Str = embed "../test/reports/falling_dose.txt"

test "a fixed dose may fall from stage to stage, on a farm that isn't small" with scenarios {
  listed = "ingredient,price,protein\nbarley,1.5,100\npremix,18,0\n"
  needs = "stage,early,middle,late\nfeed,2,5,10\nmin% premix,9,6.13,2\nmax% premix,9,6.13,2\n"
  with_tool(() => {
    expect run_on(listed, needs, "--batch 100 --step 1") == CommandResult { stdout: falling_dose }
  })
}

// The least share

const trickle: Str = embed "../test/reports/trickle.txt"
const no_trickle: Str = embed "../test/reports/no_trickle.txt"

test "a least share shuts off a trickle, and is 1 by default" with scenarios {
  needs = "stage,early,middle,late\nfeed,2,5,8\nmin protein,218,210,152\n"
  (option, stdout) =
    each((" --least-share 10", no_trickle), (" --least-share 1", trickle), ("", trickle))
  with_tool(() => {
    expect run_on(barley_and_soy, needs, "--batch 100 --step 10{option}")
      == CommandResult { stdout }
  })
}

const just_the_least_share: Str = embed "../test/reports/just_the_least_share.txt"

test "either silo may give just the least share" with scenarios {
  needs = "stage,early,middle,late\nfeed,4,5,7\nmin protein,238,210,142\n"
  with_tool(() => {
    expect run_on(barley_and_soy, needs, "--batch 100 --step 10 --least-share 10")
      == CommandResult { stdout: just_the_least_share }
  })
}

const least_share_by_hand: Str = embed "../test/reports/least_share_by_hand.txt"

test "a least share goes with weighing by hand" with scenarios {
  listed = "ingredient,price,protein,step kg\nbarley,1,100,\nsoy,4,400,10\n"
  needs = "stage,early,middle,late\nfeed,1,5,6\nmin protein,248,234,228\n"
  with_tool(() => {
    expect run_on(listed, needs, "--batch 100 --step 5 --least-share 7")
      == CommandResult { stdout: least_share_by_hand }
  })
}

const least_share_between_steps: Str = embed "../test/reports/least_share_between_steps.txt"

test "a least share needn't be a multiple of the blend step" with scenarios {
  needs = "stage,early,middle,late\nfeed,2,5,8\nmin protein,280,260,250\n"
  with_tool(() => {
    expect run_on(barley_and_soy, needs, "--batch 100 --step 10 --blend-step 20 --least-share 30")
      == CommandResult { stdout: least_share_between_steps }
  })
}
