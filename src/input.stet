// Turns the farmer's two sheets into a Farm. README.md describes their layout.
import unicode
import ./farm {
  Content, Equipment, Farm, Ingredient, Kg, KronerPerKg, Level, Limit, Measure, Side, Stage,
  Weighing,
}
import ./sheet { Names, Row, Sheet }

// What the ingredients' sheet says.
pub type Catalog {
  ingredients: List<Ingredient> = [],
  ingredient_names: Names = Names {},
  nutrients: List<Measure> = [],
  nutrient_names: Names = Names {},
  has_weighing_columns: Bool = false,
}

// The columns that say how an ingredient is weighed.
table Column | heading: Str {
  step       | "step kg"
  least      | "least kg"
  most       | "most kg"
}

fn column_headed(heading: Str) -> Column? {
  Column.all.first_where(column => column.heading == heading.lower_ascii())
}

const weighing_words: List<Text> = ["step", "least", "most", "min", "max"]

// Whether the heading's letters spell one of those words, alone or followed by kg.
fn is_about_weighing(heading: Str) -> Bool {
  var letters = ""
  for c in unicode.name_key(heading).chars {
    if unicode.is_letter(c) { letters.push_char(c) }
  }

  weighing_words.any(word => word == letters.trim_suffix("kg"))
}

pub fn read_ingredients(text: Str) -> Catalog {
  // If a misspelled column were taken for a nutrient, its weights would be ignored.
  claim if succeeds {
    every nutrient in result.nutrients { not is_about_weighing(nutrient.name) }
  }

  listed = sheet.parse(text, "price")
  header = listed.header
  if header.cells.is_empty() or header.cells[0].lower_ascii() != "price" {
    fail header.mistake("the second column must be headed \"price\"")
  }

  if listed.rows.is_empty() { fail header.mistake("no ingredients are listed") }

  has_weighing_columns = header.cells.any(heading => column_headed(heading) is not none)
  var catalog = Catalog { has_weighing_columns }, nutrient_columns = List<Size>()
  for at, name in header.cells {
    if at == 0 or column_headed(name) is not none { continue }
    if is_about_weighing(name) {
      fail header.mistake(
        "\"{name}\" looks like a weighing column, "
          + "which must be headed \"step kg\", \"least kg\" or \"most kg\""
      )
    }

    catalog.nutrient_names.add(name, header)
    catalog.nutrients.push(Measure { name, contents: [] })
    nutrient_columns.push(at)
  }

  for row in listed.rows {
    catalog.ingredient_names.add(row.label, row)
    price = listed.number<KronerPerKg>(row, 0, 0, 1_000_000)
    catalog.ingredients.push(Ingredient {
      name: row.label,
      price,
      weighing: weighing_in(listed, row),
    })

    for at, edit nutrient in catalog.nutrients {
      nutrient.contents.push(content(listed, row, nutrient_columns[at]))
    }
  }

  catalog
}

fn weighing_in(listed: Sheet, row: Row) -> Weighing {
  var weighing = Weighing {}
  for at, heading in listed.header.cells {
    if row.cells[at].is_empty() { continue }
    match column_headed(heading) {
      some(:step) => weighing.step = listed.number<Kg>(row, at, 0.001, 100_000)
      some(:least) => weighing.least = listed.number<Kg>(row, at, 0, 100_000)
      some(:most) => weighing.most = listed.number<Kg>(row, at, 0, 100_000)
      none => {}
    }
  }

  if weighing.most is some(most) and weighing.least > most {
    fail row.mistake("{row.label}: its least kg is above its most kg")
  }

  weighing
}

fn content(listed: Sheet, row: Row, column: Size) -> Content {
  listed.number<Level>(row, column, -1_000_000_000, 1_000_000_000)
}

// What a row of the stages' sheet is about.
type Subject =
  | feed
  | level(side: Side, nutrient: Size)
  | percentage(side: Side, ingredient: Size)
  | bar(ingredient: Size)

pub fn read_stages(text: Str, catalog: Catalog, equipment: Equipment) -> Farm {
  farm_from(sheet.parse(text, "feed"), catalog, equipment)
}

// Whether the stage is held to what the cell asks.
spec fn obeys(
  listed: Sheet,
  catalog: Catalog,
  row: Row,
  column: Size,
  stage: Stage,
  measures: [Measure],
) -> Bool {
  if catalog.subject(row) returns subject {
    if demand_in(listed, row, column, subject) returns demand {
      is_imposed(demand, stage, measures)
    } else {
      false
    }
  } else {
    false
  }
}

fn farm_from(listed: Sheet, catalog: Catalog, equipment: Equipment) -> Farm {
  claim if succeeds {
    result.ingredients == catalog.ingredients
      and result.equipment == equipment
      and catalog.nutrients.is_prefix_of(result.measures)
  }

  // No stage is lost, and nor is any cell's limit or bar.
  claim if succeeds { result.stages.size == listed.header.cells.size }
  claim if succeeds {
    every column, stage in result.stages {
      every row in listed.rows { obeys(listed, catalog, row, column, stage, result.measures) }
    }
  }

  if listed.header.cells.is_empty() { fail listed.header.mistake("no stages are listed") }
  if sets_a_limit(listed.header) {
    fail listed.header.mistake("the first row must name the stages")
  }

  var subjects = List<Subject>()
  for at, row in listed.rows {
    invariant subjects.size == at
    invariant every done in 0..at {
      catalog.subject(listed.rows[done]) returns subject and subject == subjects[done]
    }

    subject = catalog.subject(row)
    if subjects.has(subject) { fail row.mistake("\"{row.label}\" is listed twice") }
    subjects.push(subject)
  }

  feed_row = subjects.find(:feed) else fail listed.header.mistake("there's no \"feed\" row")
  var stages = List<Stage>(), measures = catalog.nutrients
  for column, name in listed.header.cells {
    invariant stages.size == column
    invariant every done, stage in stages {
      every row in listed.rows { obeys(listed, catalog, row, done, stage, measures) }
    }

    var stage = Stage {
      name,
      feed: listed.number<Kg>(listed.rows[feed_row], column, 0.001, 100_000),
    }

    for at, row in listed.rows {
      invariant every done in 0..at {
        obeys(listed, catalog, listed.rows[done], column, stage, measures)
      }

      catalog.impose(demand_in(listed, row, column, subjects[at]), edit stage, edit measures)
    }

    stages.push(stage)
  }

  Farm {
    ingredients: catalog.ingredients,
    measures,
    stages,
    equipment,
    has_weighing_columns: catalog.has_weighing_columns,
  }
}

// What one cell of the stages' sheet asks of its stage.
type Demand =
  | nothing
  | level(side: Side, nutrient: Size, bound: Content)
  | percentage(side: Side, ingredient: Size, bound: Content)
  | bar(ingredient: Size)

fn demand_in(listed: Sheet, row: Row, column: Size, subject: Subject) -> Demand {
  // Only a blank cell, or a bar that says no, leaves the stage free.
  claim if succeeds and result is :nothing and subject is not :feed {
    row.cells[column].is_empty() or (subject is :bar(_) and row.cells[column].lower_ascii() == "no")
  }

  if row.cells[column].is_empty() { return :nothing }
  match subject {
    :feed => :nothing
    :level(side, nutrient) => :level(side, nutrient, content(listed, row, column))
    :percentage(side, ingredient) => {
      bound = listed.number<Level>(row, column, 0, 100)
      if side is :max and bound == 0 {
        :bar(ingredient)
      } else {
        :percentage(side, ingredient, bound)
      }
    }
    :bar(ingredient) => if says_yes(row, column) { :bar(ingredient) } else { :nothing }
  }
}

spec fn is_imposed(demand: Demand, stage: Stage, measures: [Measure]) -> Bool {
  match demand {
    :nothing => true
    :level(side, nutrient, bound) => stage.limits.has(Limit { measure: nutrient, side, bound })
    :percentage(side, ingredient, bound) => any limit in stage.limits {
      limit.side == side
        and limit.bound == bound
        and limit.percent_of == ingredient
        and limit.measure < measures.size
        and is_percentage(measures[limit.measure], ingredient)
    }
    :bar(ingredient) => stage.barred.has(ingredient)
  }
}

spec fn is_percentage(measure: Measure, ingredient: Size) -> Bool {
  every at, content in measure.contents {
    content.units == if at == ingredient { 100_000_000 } else { 0 }
  }
}

fn Catalog.impose(self, demand: Demand, edit stage: Stage, edit measures: List<Measure>) {
  claim is_imposed(demand, stage, measures)
  claim (old measures).is_prefix_of(measures)
  claim every other: Demand {
    if is_imposed(other, old stage, old measures) { is_imposed(other, stage, measures) }
  }

  match demand {
    :nothing => {}
    :level(side, measure, bound) => stage.limits.push(Limit { measure, side, bound })
    :percentage(side, ingredient, bound) => {
      measure = find_or_push(edit measures, @percentage_of(ingredient))
      stage.limits.push(Limit { measure, side, bound, percent_of: ingredient })
    }
    :bar(ingredient) => stage.barred.push_unique(ingredient)
  }
}

// The first word of a row's label.
table Keyword | word: Str {
  feed        | "feed"
  min         | "min"
  max         | "max"
  min_percent | "min%"
  max_percent | "max%"
  bar         | "bar"
}

fn keyword_of(row: Row) -> Keyword? {
  word = row.label.cut(' ').0.lower_ascii()
  Keyword.all.first_where(keyword => keyword.word == word)
}

fn Catalog.subject(self, row: Row) -> Subject {
  name = unicode.trim(row.label.cut(' ').1 else "")
  match keyword_of(row) {
    some(:feed) if name.is_empty() => :feed
    some(:min) => :level(:min, @nutrient(name, row))
    some(:max) => :level(:max, @nutrient(name, row))
    some(:min_percent) => :percentage(:min, @ingredient(name, row))
    some(:max_percent) => :percentage(:max, @ingredient(name, row))
    some(:bar) => :bar(@ingredient(name, row))
    else =>
      fail row.mistake("\"{row.label}\" should be feed, or begin with min, max, min%, max% or bar")
  }
}

// If the headings were left out, such a row would be taken for them, and its limits lost.
fn sets_a_limit(row: Row) -> Bool { keyword_of(row) is some(keyword) and keyword is not :feed }

fn Catalog.nutrient(self, name: Str, row: Row) -> Size {
  @nutrient_names.find(name) else fail row.mistake("no nutrient is named \"{name}\"")
}

fn Catalog.ingredient(self, name: Str, row: Row) -> Size {
  @ingredient_names.find(name) else fail row.mistake("no ingredient is named \"{name}\"")
}

fn Catalog.percentage_of(self, ingredient: Size) -> Measure {
  var contents = List.filled(@ingredients.size, Content(0))
  contents[ingredient] = 100
  Measure { name: "% {@ingredients[ingredient].name}", contents }
}

fn find_or_push(edit measures: List<Measure>, take measure: Measure) -> Size {
  if measures.find(measure) is some(at) { return at }
  measures.push(measure)
  measures.size - 1
}

fn says_yes(row: Row, column: Size) -> Bool {
  match row.cells[column].lower_ascii() {
    "yes" => true
    "no" => false
    else => fail row.mistake("{row.label}: expected yes or no, but found \"{row.cells[column]}\"")
  }
}
