import random
import ./fixtures { example_farm, small_farm }
import ./sheet { Mistake }

const ingredients = "ingredient,price,protein\nbarley,1,100\nsoy,4,400\nfish,11,500\npeas,4,200\n"

fn farm_with(rows: Str) -> Farm {
  read_stages(
    "stage,early,late\nfeed,2,10\n{rows}",
    read_ingredients(ingredients),
    small_farm().equipment,
  )
}

test "the sheets give the farm" {
  expect farm_with("min protein,200,160\nMax Protein,,180\nbar SOY,Yes,no") == small_farm()
}

test "an ingredient's percentage is limited like a nutrient" {
  farm = farm_with("min% peas,5,\nmax% peas,,12.5")
  expect farm.measures[1..] == [Measure { name: "% peas", contents: [0, 0, 0, 100] }]
  expect farm.stages[0].limits == [Limit { measure: 1, side: :min, bound: 5, percent_of: 3 }]
  expect farm.stages[1].limits == [Limit { measure: 1, side: :max, bound: 12.5, percent_of: 3 }]
}

test "at most 0% is a bar" { expect farm_with("max% soy,0,") == farm_with("bar soy,yes,") }

test "a row that isn't understood is never skipped" {
  (row, message) = each(
    ("min lysine,1,1", "no nutrient is named \"lysine\""),
    ("bar soya,yes,", "no ingredient is named \"soya\""),
    ("bar soy,x,", "bar soy: expected yes or no, but found \"x\""),
    ("Feed,1,1", "\"Feed\" is listed twice"),
    ("protein,1,1", "\"protein\" should be feed, or begin with min, max, min%, max% or bar"),
    (
      "max% soy,,101",
      "max% soy, late: expected a number from 0 to 100 with at most 6 decimals, but found \"101\"",
    ),
  )
  _ = farm_with(row) catch mistake {
    expect mistake == Mistake { line: 3, message }
    return
  }

  expect false
}

test "a limit isn't taken for the headings of a sheet that has none" {
  first_row = each("min protein,200,160", "Max% fish,30,20", "bar soy,yes,no", "bar soya,yes,no")
  text = "{first_row}\nfeed,2,10"
  expect read_stages(text, read_ingredients(ingredients), small_farm().equipment) fails Mistake {
    line: 1,
    message: "the first row must name the stages",
  }
}

test "a limit in the first row isn't lost, whatever it names" (name: Text) {
  keyword = each("min", "MAX", "min%", "max%", "Bar")
  text = "\"{keyword} {name.replace("\"", "\"\"")}\",20,10\nfeed,2,10"
  expect read_stages(text, read_ingredients(ingredients), small_farm().equipment) fails Mistake {
    ..,
  }
}

test "anything else may stand above the rows' labels" {
  corner = each("", "feed", "weight, max", "barn 2")
  farm = read_stages(
    "\"{corner}\",7,15\nfeed,2,10",
    read_ingredients(ingredients),
    small_farm().equipment,
  )
  expect farm.stages.map(stage => stage.name) == ["7", "15"]
}

test "a Danish sheet may have commas in its stages' names" {
  text = "fase;uge 1, 7 kg, vådt;uge 2, 9 kg, tørt\nfeed;2,5;10,5\nmin protein;200,5;160"
  farm = read_stages(text, read_ingredients(ingredients), small_farm().equipment)
  expect farm.stages.map(stage => stage.feed) == [2.5, 10.5]
}

test "a sheet with tabs is refused, since its 8.000 may be eight thousand" {
  text = "fase\tuge 1\nfeed\t2\nmin protein\t8.000"
  expect read_stages(text, read_ingredients(ingredients), small_farm().equipment) fails Mistake {
    line: 1,
    message: "the cells must be separated by commas or semicolons",
  }
}

test "every stage eats something" {
  text = each("stage\nfeed", "stage,a\nmin protein,1", "stage,a\nfeed,0", "stage,a,b\nfeed,1,")
  expect read_stages(text, read_ingredients(ingredients), small_farm().equipment) fails Mistake {
    ..,
  }
}

test "every ingredient has its own name, a price and all of its contents" {
  text = each(
    "name,price",
    "name,protein\noats,1",
    "name,price\noats,-1",
    "name,price\noats,1\nOats,2",
    "name,price,protein\noats,1,",
  )
  expect read_ingredients(text) fails Mistake { .. }
}

test "an ingredient's step, least and most may be anywhere after the price" {
  catalog = read_ingredients(
    each(
      "name,price,step kg,least kg,most kg,fat\noats,1,,,,7\nwhey,8,0.5,30,30,9\nrye,2,,0,0,5",
      "name;price;Most KG;fat;STEP kg;least kg\noats;1;;7;;\nwhey;8;30;9;0,5;30\nrye;2;0;5;;0",
    )
  )
  expect catalog.nutrients == [Measure { name: "fat", contents: [7, 9, 5] }]
  expect catalog.ingredients.map(ingredient => ingredient.weighing)
    == [Weighing {}, Weighing { step: 0.5, least: 30, most: 30 }, Weighing { most: 0 }]
}

test "a step, a least or a most has to be a weight" {
  heading = each("step kg", "least kg", "most kg")
  cell = each("-1", "100000.001", "0.0005", "5 kg")
  text = "name,price,{heading}\noats,1,100000\nwhey,8,{cell}"
  expect read_ingredients(text) fails Mistake { line: 3, .. }
}

test "a step, a least or a most can't be given twice" {
  heading = each("step kg", "least kg", "most kg")
  text = "name,price,{heading},fat,{heading.upper_ascii()}\noats,1,,7,"
  expect read_ingredients(text) fails Mistake { line: 1, .. }
}

test "a step, a least or a most isn't a nutrient" {
  catalog = read_ingredients("name,price,step kg\noats,1,5")
  expect read_stages(
    "stage,a\nfeed,1\nmin step kg,1",
    catalog,
    small_farm().equipment,
  ) fails Mistake { line: 3, message: "no nutrient is named \"step kg\"" }
}

test "the example is read" {
  farm = example_farm()
  expect farm.ingredients.size == 22 and farm.stages.size == 7
  expect farm.stages[0].barred.map(at => farm.ingredients[at].name)
    == ["rapeseed meal", "fava beans"]
}

// How one spreadsheet or another would save the same table.
table Notation | separator: Str | mark: Str | line_end: Str | start: Str {
  english      | ","            | "."       | "\n"          | ""
  danish       | ";"            | ","       | "\r\n"        | "\u{feff}"
}

fn Notation.number<D: Decimal>(self, number: D) -> Text {
  number.text().without_trailing_zeros().replace(".", @mark)
}

fn Notation.sheet(self, rows: [List<Text>]) -> Text {
  lines = rows.map(
    row => row
      .map(cell => if cell.contains(@separator) { "\"{cell}\"" } else { cell })
      .join(@separator)
  )
  "{@start}{lines.join(@line_end)}"
}

// These are easily mistaken for each other, for a keyword or for two cells.
const awkward_names: List<Text> = ["soy", "soy meal", "max", "feed", "rå, hel", "a;b", "bar soy"]

fn random_level(edit rng: random.Rng, low: Int, high: Int) -> Content {
  whole = rng.between(low, high - 1) * 1_000_000
  Level.units(whole + [0, 1, 500_000, rng.below(1_000_000)][rng.below(4)])
}

fn random_ingredients(edit rng: random.Rng) -> (List<Ingredient>, List<Measure>) {
  var names = copy awkward_names
  rng.shuffle(edit names)
  listed = names[..rng.between(1, 5)].map(name => Ingredient {
    name,
    price: KronerPerKg.units(rng.below(100_000)),
  })

  rng.shuffle(edit names)
  nutrients = names[..rng.below(4)].map(name => Measure {
    name: name.replace("max", "max soy"),  // A column can't be headed "max" alone.
    contents: listed.map(_ => random_level(edit rng, -9, 900)),
  })

  (listed, nutrients)
}

test "the ingredients read back as they were written" (seed: u32, notation: Notation) {
  var rng = random.new(seed)
  (listed, nutrients) = random_ingredients(edit rng)
  catalog = read_ingredients(notation.sheet(ingredient_rows(listed, nutrients, notation)))
  expect catalog.ingredients == listed and catalog.nutrients == nutrients
}

fn ingredient_rows(
  listed: [Ingredient],
  nutrients: [Measure],
  notation: Notation,
) -> List<List<Text>> {
  var rows: List<List<Text>> = [["ingredient", "Price"]]
  for ingredient in listed {
    rows.push([ingredient.name, notation.number<KronerPerKg>(ingredient.price)])
  }

  for nutrient in nutrients {
    rows[0].push(nutrient.name)
    for at, content in nutrient.contents { rows[at + 1].push(notation.number<Level>(content)) }
  }

  rows
}

// A stage as the farmer means it. Each limit has the contents that it's about.
data Needs {
  feed: Kg,
  limits: Set<(List<Content>, Side, Content)> = Set(),
  barred: Set<Size> = Set(),
}

fn needs_of(farm: Farm, stage: Stage) -> Needs {
  limits =
    stage.limits.map(limit => (farm.measures[limit.measure].contents, limit.side, limit.bound))
  Needs { feed: stage.feed, limits: Set.of(limits), barred: Set.of(stage.barred) }
}

test "no limit or bar is lost, moved or made up" (seed: u32, notation: Notation) {
  var rng = random.new(seed)
  (listed, nutrients) = random_ingredients(edit rng)
  var needs = List.filled_by(rng.between(1, 4), _ => Needs { feed: Kg.units(rng.between(1, 9999)) })
  var rows: List<List<Text>> = [["Feed"]]
  for stage in needs { rows[0].push(notation.number(stage.feed)) }
  for side in Side.all {
    for nutrient in nutrients {
      var row: List<Text> = ["{side.name} {nutrient.name}"]
      for edit stage in needs {
        bound = random_level(edit rng, -1, 2)
        is_set = rng.chance(0.5)
        row.push(if is_set { notation.number<Level>(bound) } else { "" })
        if is_set { stage.limits.add((nutrient.contents, side, bound)) }
      }

      rows.push(row)
    }

    for at, ingredient in listed {
      var row: List<Text> = ["{side.name}% {ingredient.name}"]
      contents = List.filled_by(listed.size, other => Content(if other == at { 100 } else { 0 }))
      for edit stage in needs {
        bound = random_level(edit rng, 0, 2)
        is_set = rng.chance(0.5)
        row.push(if is_set { notation.number<Level>(bound) } else { "" })
        if is_set and side is :max and bound == 0 {
          stage.barred.add(at)
        } else if is_set {
          stage.limits.add((contents, side, bound))
        }
      }

      rows.push(row)
    }
  }

  for at, ingredient in listed {
    var row: List<Text> = ["BAR {ingredient.name.upper_ascii()}"]
    for edit stage in needs {
      cell = ["", "no", "Yes"][rng.below(3)]
      row.push(cell)
      if cell == "Yes" { stage.barred.add(at) }
    }

    rows.push(row)
  }

  rng.shuffle(edit rows)
  rows.insert(0, List.filled_by(needs.size + 1, at => "week {at}"))
  catalog = read_ingredients(notation.sheet(ingredient_rows(listed, nutrients, notation)))
  farm = read_stages(notation.sheet(rows), catalog, small_farm().equipment)
  expect farm.ingredients == listed
  expect farm.stages.map(stage => needs_of(farm, stage)) == needs
}

test "the punctuation in names doesn't change how a sheet is split" (notation: Notation) {
  tail = "{each(",", ";", "|")} x".repeat(each(0..4))
  listed = [Ingredient { name: "soy{tail}", price: 4.5 }]
  nutrients = [Measure { name: "protein{tail}", contents: [400.5] }]
  catalog = read_ingredients(notation.sheet(ingredient_rows(listed, nutrients, notation)))
  expect catalog.ingredients == listed and catalog.nutrients == nutrients

  rows: List<List<Text>> = [["stage{tail}", "early{tail}"], ["feed", notation.number(Kg(2.5))]]
  farm = read_stages(notation.sheet(rows), catalog, small_farm().equipment)
  expect farm.stages == [Stage { name: "early{tail}", feed: 2.5 }]
}

test "only a sheet with commas may have a point in a number" {
  between = "{Char(u8(each(0..128)))}"
  if between == "," { return }
  listed = "name,price,protein\nsoy,4,8.000".replace(",", between)
  expect read_ingredients(listed) fails Mistake { .. }

  catalog = read_ingredients(ingredients)
  needs = "stage,a\nfeed,2\nmin protein,8.000".replace(",", between)
  expect read_stages(needs, catalog, small_farm().equipment) fails Mistake { .. }
}

type Word = step | least | most | min | max

const non_letters: List<Text> = [" ", "  ", "\u{a0}", "_", "-", ".", "(", ")", "/", "%", "2", "·"]

// The letters in any case, with other characters before, between and after them.
fn disguised(letters: Str, edit rng: random.Rng) -> Text {
  var heading = ""
  for at in 0..=letters.size {
    while rng.chance(0.2) { heading.add(non_letters[rng.below(non_letters.size)]) }
    letter = letters[at..].first_bytes(1)
    heading.add(if rng.chance(0.3) { letter.upper_ascii() } else { letter })
  }

  unicode.trim(heading)
}

// A sheet that has the heading among others, with a cell that would suit any kind of column.
fn headed(heading: Str, edit rng: random.Rng) -> Text {
  var headings: List<Text> = ["fat", "salt"]
  headings.insert(rng.below(3), heading)
  "name,price,{headings.join(",")}\noats,1,5,5,5"
}

test "a heading that spells a weighing word is never a nutrient" (seed: u32, word: Word) {
  var rng = random.new(seed)
  heading = disguised("{word.name}{each("", "kg", " kg")}", edit rng)
  catalog = read_ingredients(headed(heading, edit rng)) catch mistake {
    expect not ["step kg", "least kg", "most kg"].has(heading.lower_ascii())
    expect mistake.line == 1 and mistake.message.contains("\"{heading}\"")
    return
  }

  expect ["step kg", "least kg", "most kg"].has(heading.lower_ascii())
  expect catalog.nutrients.map(nutrient => nutrient.name) == ["fat", "salt"]
}

test "a heading with any other letters is a nutrient" (seed: u32, word: Word) {
  var rng = random.new(seed)
  (before, after) = each(("", "erals"), ("", "gkg"), ("", "kgkg"), ("kg", ""), ("vita", "kg"))
  heading = disguised("{before}{word.name}{after}", edit rng)
  expect read_ingredients(headed(heading, edit rng)).nutrient_names.find(heading) is not none
}

test "letters count in any alphabet, and with their accents" {
  heading = each("min æ", "max µ", "min\u{301}", "kg", "%")
  expect read_ingredients("name,price,{heading}\noats,1,5").nutrients.size == 1
}
