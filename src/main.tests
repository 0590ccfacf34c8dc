// These tests run the real main on a simulated machine.
import server/scenarios { CommandResult, run_command, start_command, write_file }

const ingredients = "ingredient,price,protein\nbarley,1,100\nsoy,4,400\nfish,11,500\npeas,4,200\n"
const stages = "stage,early,late\nfeed,2,10\nmin protein,200,160\nmax% fish,30,\nbar soy,yes,\n"
const usual = "in.csv stages.csv --batch 100 --step 2.5 --blend-step 10"

fn with_tool(scene: fn()) {
  scenarios.run(
    main,
    autostart: false,
    files: [("in.csv", ingredients), ("stages.csv", stages)],
    scene,
  )
}

fn refusal(exit_code: u8, message: Str) -> CommandResult {
  CommandResult { exit_code, stderr: "piglet-feed: {message}\n" }
}

const small_plan: Str = embed "../test/small_plan.txt"

test "prints the plan that was worked out by hand" with scenarios {
  with_tool(() => {
    expect run_command(usual) == CommandResult { stdout: small_plan }
  })
}

test "a silo that nobody draws on gets no mixing sheet" with scenarios {
  with_tool(() => {
    write_file("stages.csv", "stage,a,b\nfeed,1,2\nmin protein,160,160")
    expect run_command(usual).stdout.contains("Silo B isn't needed.")
  })
}

test "a level is shown to as many places as its limit" with scenarios {
  with_tool(() => {
    write_file("in.csv", "navn;price;selen\nbyg;1,5;0,3541")
    write_file("stages.csv", "fase;uge 1\nfeed;1\nmin selen;0,354")
    expect run_command(usual).stdout.contains("selen  0.354\n")
  })
}

test "nothing is printed if there's no plan" with scenarios {
  with_tool(() => {
    write_file("stages.csv", "stage,a\nfeed,1\nmin protein,501")
    expect run_command(usual)
      == refusal(1, "no mix of the ingredients can meet these limits:\n  a: min protein 501")
  })
}

test "a mistake in a sheet is reported with its file and line" with scenarios {
  with_tool(() => {
    write_file("stages.csv", "{stages}bar oats,yes,")
    expect run_command(usual) == refusal(2, "stages.csv, line 6: no ingredient is named \"oats\"")
    expect run_command("x y --batch 1 --step 1") == refusal(2, "x: no such file or folder")
  })
}

test "equipment that can't make a batch or a blend is refused" with scenarios {
  (options, message) = each(
    ("--batch 100 --step 3", "--batch must be a whole number of --step"),
    ("--batch 100 --step 0", "must be from 0.001 to 100000 kg"),
    ("--batch 100 --step 1 --blend-step 3", "must divide 100"),
    ("--batch 100 --step 1 --blend-step 0", "must divide 100"),
  )
  with_tool(() => {
    outcome = run_command("in.csv stages.csv {options}")
    expect outcome.exit_code == 2 and outcome.stderr.contains(message)
  })
}

test "lost output is reported" with scenarios {
  with_tool(() => {
    process = start_command(usual)
    process.close_output()
    expect process.wait_for_exit(1m) == 3
  })
}
