// Runs the real main on farms that get a warning, or only just don't.
import server/scenarios { CommandResult }
import ./main { needing_premix, refusal, run_on, with_premix, with_tool }

// Doses between two steps

const fixed_dose: Str = embed "../test/reports/fixed_dose.txt"

test "the report ends with a warning of a dose between two steps" with scenarios {
  with_tool(() => {
    expect run_on(with_premix, needing_premix(4), "--batch 300 --step 10")
      == CommandResult { stdout: fixed_dose }
  })
}

const dose_on_a_step: Str = embed "../test/reports/dose_on_a_step.txt"

test "there's no warning if whole steps give one end of the range" with scenarios {
  with_tool(() => {
    expect run_on(with_premix, needing_premix(5), "--batch 0.600 --step 0.01")
      == CommandResult { stdout: dose_on_a_step }
  })
}

const two_doses: Str = embed "../test/reports/two_doses.txt"

test "each ingredient is warned of once, in the order of its sheet" with scenarios {
  listed = "ingredient,price,protein\nbarley,1.5,100\nsoy,3.1,460\nwhey,8.2,125\npremix,18,0\n"
  needs = """
    stage,early,middle,late
    feed,4,10,16
    min protein,215,190,170
    min% premix,,2,2
    max% premix,8,4,4.5
    min% whey,13,5,
    max% whey,14,10,
    """
  with_tool(() => {
    expect run_on(listed, needs, "--batch 450 --step 25") == CommandResult { stdout: two_doses }
  })
}

const dose_below_least: Str = embed "../test/reports/dose_below_least.txt"

test "a dose below the least is warned of, and what no weight suits is left out" with scenarios {
  listed = """
    ingredient,price,protein,step kg,least kg,most kg
    barley,1.5,100,,,
    soy,3.1,450,,,
    fish,11,700,,30,
    whey,2,300,20,25,35
    """
  needs = "stage,early,late\nfeed,2,10\nmin protein,275,160\nmin% fish,12.7,\nmax% fish,14,\n"
  with_tool(() => {
    expect run_on(listed, needs, "--batch 200 --step 10")
      == CommandResult { stdout: dose_below_least }
  })
}

test "the warnings follow the explanation if there's no plan" with scenarios {
  message = "two feeds can meet the limits, but none were found that still do after rounding. "
    + "Try a smaller --step or --blend-step, a larger --batch, or wider limits\n\n"
    + "Warning: the dose of premix in early falls between two weighing steps, which can cost a lot. "
    + "Lower min% to 3.33 or raise max% to 6.67."
  with_tool(() => {
    expect run_on(with_premix, needing_premix(4), "--batch 300 --step 10 --blend-step 100")
      == refusal(1, message)
  })
}

// Steps that the other ingredients can't make up for

const whey_in_sacks: Str = embed "../test/reports/whey_in_sacks.txt"

test "a step that the other ingredients can't make up for is warned of" with scenarios {
  listed = """
    ingredient,price,protein,lactose,step kg
    whey,8.20,125,700,25
    barley,1.51,95,0,
    soy,3.05,460,0,
    """
  needs = "stage,early,middle,late\nfeed,3,8,15\nmin protein,190,180,165\nmin lactose,110,40,\n"
  with_tool(() => {
    expect run_on(listed, needs, "--batch 280 --step 10") == CommandResult { stdout: whey_in_sacks }
  })
}

const both_warnings: Str = embed "../test/reports/both_warnings.txt"

test "warnings of steps follow those of doses, with or without a plan" with scenarios {
  listed = "ingredient,price,protein,step kg\nbarley,1.5,100,\nsoy,3.1,450,\npremix,18,0,0.5\n"
  needs = "stage,early,late\nfeed,2,10\nmin protein,210,160\nmin% premix,4,2\nmax% premix,4.5,\n"
  with_tool(() => {
    expect run_on(listed, needs, "--batch 30 --step 2.5") == CommandResult { stdout: both_warnings }

    outcome = run_on(listed, needs, "--batch 30 --step 2.5 --blend-step 100")
    expect outcome.exit_code == 1
    expect outcome.stderr.lines().last_items(3) == both_warnings.lines().last_items(3)
  })
}

// Shared steps

const shared_step: Str = embed "../test/reports/shared_step.txt"

test "a step that's shared is warned of if each ingredient would pass a max" with scenarios {
  listed = "ingredient,price,step kg,zinc\nbarley,1.5,,0\npremix,18,0.5,0\nzinc mix,6,0.5,1000\n"
  needs = "stage,early,late\nfeed,2,10\nmin zinc,80,20\nmax zinc,120,\nmin% premix,6,2\n"
  options = "--batch 25 --step 5"
  with_tool(() => {
    expect run_on(listed, "{needs}max% premix,,19.9", options)
      == CommandResult { stdout: shared_step }

    // 5 kg of premix only just reaches this limit.
    expect run_on(listed, "{needs}max% premix,,20", options)
      == CommandResult { stdout: shared_step.cut_text("\nWarning").0 }
  })
}

test "a step that's shared is warned of if there's no plan" with scenarios {
  listed = "ingredient,price,step kg\nbarley,1,\npremix,18,0.1\nzinc,20,0.1\n"
  needs = "stage,all\nfeed,10\nmin% zinc,0.3\nmax% zinc,0.3\nmin% premix,0.4\nmax% premix,0.405\n"
  warning = "Warning: premix + zinc must be a multiple of 5 kg, since the other ingredients must "
    + "make up the batch. Give a cheap ingredient the same step kg."
  with_tool(() => {
    outcome = run_on(listed, needs, "--batch 1000 --step 5 --blend-step 100")
    expect outcome.exit_code == 1 and outcome.stdout.is_empty()
    expect outcome.stderr.ends_with("most kg\n\n{warning}\n")
  })
}
