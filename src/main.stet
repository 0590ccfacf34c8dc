// Reads the farmer's sheets, and prints a plan. No other module uses a port.
import cli
import io
import ./advice { is_highest }
import ./batch { Batch }
import ./cost
import ./diagnosis
import ./farm { BlendStep, Equipment, Farm, LeastShare, Weight }
import ./input
import ./plan { Draft, keeps_the_rules }
import ./pricing
import ./report
import ./planner
import ./sheet { Mistake }

const program = "piglet-feed"

// Formulates two least-cost feeds, and the blends of them that suit each growth stage.
data Options {
  ingredients: cli.File,        // a CSV file of prices and nutrient contents
  stages: cli.File,             // a CSV file of each stage's feed and limits
  batch: Batch,                 // the weight of one batch
  step: Weight,                 // the smallest weight that the scale can add
  blend_step: BlendStep = 1,    // the smallest change that the feeder can make to a blend
  least_share: LeastShare = 1,  // the least that a silo can give while it's running, from 1 to 50
}

Options is cli.Cli {
  ingredients as "INGREDIENTS",
  stages as "STAGES",
  batch as "--batch KG",
  step as "--step KG",
  blend_step as "--blend-step PERCENT",
  least_share as "--least-share PERCENT"
}

table Exit    | code: u8 {
  no_plan     | 1
  bad_input   | 2
  lost_output | 3
}

data Failure { exit: Exit, message: Text }

fn read_sheet<T: Owned>(file: cli.File, parse: fn(Str) -> T fails Mistake) -> T {
  text = io.read_text(file.path()) catch e {
    fail Failure { exit: :bad_input, message: "{e.unquoted()}" }
  }

  parse(text) catch e {
    fail Failure { exit: :bad_input, message: "{file}, line {e.line}: {e.message}" }
  }
}

fn equipment_of(options: Options) -> Equipment {
  // This comes first, since the other checks would judge a weight that may not be meant.
  if options.batch.may_be_thousands() {
    (large, small) = options.batch.clear_spellings()
    fail cli.invalid(
      program,
      "--batch: the point could be a thousands separator. {large} or {small} would be clear",
    )
  }

  batch = Weight.of(options.batch.weight)
    else fail cli.invalid(program, "--batch: must be from 0.001 to 100000 kg")
  if batch.units % options.step.units != 0 {
    fail cli.invalid(program, "--batch must be a whole number of --step")
  }

  Equipment {
    batch,
    step: options.step,
    blend_step: options.blend_step,
    least_share: options.least_share,
  }
}

fn read_farm(options: Options, equipment: Equipment) -> Farm {
  catalog = read_sheet(options.ingredients, text => input.read_ingredients(text))
  read_sheet(options.stages, text => input.read_stages(text, catalog, equipment))
}

fn run(options: Options, equipment: Equipment) {
  // What's printed is the report of a plan for the very farm that was read.
  claim before report.describe(advice) {
    any read_farm(_, _) returned farm { advice.plan.farm == farm }
  }

  // On a small farm, no plan is cheaper than that one, and no quote could be higher.
  claim before report.describe(advice) {
    if advice.plan.farm.is_small() {
      cost.is_floor(cost.spent(advice.plan), advice.plan.farm)
        and every quote in advice.quotes { is_highest(quote, advice.plan) }
    }
  }

  // And there, "no plan" means that there's none.
  claim before diagnosis.explain(hopeless) {
    if hopeless.is_small() {
      every draft: Draft { not keeps_the_rules(hopeless, draft) }
    }
  }

  claim before io.write_stdout(bytes) {
    any report.describe(_) returned text { bytes == text.bytes }
  }

  farm = read_farm(options, equipment)
  plan = planner.cheapest_plan(farm) else {
    lines = "{diagnosis.explain(farm)}\n{report.warnings(farm)}"
    fail Failure { exit: :no_plan, message: lines.trim_suffix("\n") }
  }

  io.write_stdout(report.describe(pricing.advise(plan))) catch e {
    fail Failure { exit: :lost_output, message: "the output is incomplete: {e.text()}" }
  }
}

fn main() -> u8 {
  options = cli.read<Options>(program) catch e { return cli.report(e) }
  equipment = equipment_of(options) catch e { return cli.report(e) }
  run(options, equipment) catch failure {
    io.print_error("{program}: {failure.message}")
    return failure.exit.code
  }

  0
}
