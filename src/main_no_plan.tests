// Runs the real main on farms with no plan, and checks what it says stood in the way.
import server/scenarios { CommandResult, run_command, write_file }
import ./main { barley_and_soy, needing_protein, refusal, run_on, usual, with_tool }

test "nothing is printed if there's no plan" with scenarios {
  with_tool(() => {
    write_file("stages.csv", "stage,a\nfeed,1\nmin protein,501")
    expect run_command(usual)
      == refusal(1, "no mix of the ingredients can meet these limits:\n  a: min protein 501")
  })
}

test "a bar that makes a stage impossible is named" with scenarios {
  needs = "stage,early,late\nfeed,2,10\nmin protein,200,160\nmax protein,220,\nbar soy,yes,\n"
  message = "no mix of the ingredients can meet these limits:\n  early: min protein 200, bar soy"
  with_tool(() => {
    expect run_on(barley_and_soy, needs, "--batch 100 --step 5") == refusal(1, message)
  })
}

test "a most that makes a stage impossible is named" with scenarios {
  listed = "ingredient,price,protein,most kg\nbarley,1,100,\nsoy,4,400,10\n"
  message =
    "no mix of the ingredients can meet these limits:\n  early: min protein 200, most kg soy 10"
  with_tool(() => {
    expect run_on(listed, needing_protein, "--batch 100 --step 5") == refusal(1, message)
  })
}

const far_apart: Str = embed "../test/reports/far_apart.txt"

test "contents that are far apart don't make a stage impossible" with scenarios {
  listed = """
    ingredient,price,a,b,c
    p,1,0.1,1,1
    q,2,0.1,0.02,0
    r,1.1,5000,0,0
    s,1.1,0.7,0.5,40000
    t,1.1,1.2,0.019,9000000
    """
  needs = "stage,early,late\nfeed,4,6\nmax a,,0.1\nmax b,,0.03\nmin c,0.02,\nmax c,,0\n"
  message = "no mix of the ingredients can meet these limits:\n  late: max a 0.1, max b 0.01"
  with_tool(() => {
    expect run_on(listed, needs, "--batch 1000 --step 1") == CommandResult { stdout: far_apart }
    expect run_on(listed, needs.replace("0.03", "0.01"), "--batch 1000 --step 1")
      == refusal(1, message)
  })
}

test "a least share that's in the way is named" with scenarios {
  needs = "stage,early,middle,late\nfeed,2,5,10\nmin% soy,100,10,\nmax% soy,,10,0\n"
  message = "two feeds can meet the limits, but none were found that still do after rounding. "
    + "Try a smaller --step or --blend-step, a larger --batch, or wider limits, "
    + "or lower --least-share"
  with_tool(() => {
    expect run_on(barley_and_soy, needs, "--batch 100 --step 5 --least-share 11")
      == refusal(1, message)
  })
}

test "stages that would take a third silo are told to ease their limits" with scenarios {
  listed = "ingredient,price\nbarley,1\nsoy,3\nfish,9\n"
  needs = "stage,early,middle,late\nfeed,2,5,10\nmin% fish,80,,\nmin% soy,,80,\nmin% barley,,,80\n"
  message = "each stage could have a feed of its own, but no two feeds were found whose blends "
    + "suit them all. Try wider limits or fewer bars"
  with_tool(() => {
    expect run_on(listed, needs, "--batch 100 --step 5") == refusal(1, message)
  })
}
