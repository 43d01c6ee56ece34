// Reads plots from CSV, as a Brazilian or an English spreadsheet saves it.
import csv
import unicode
import ./criteria { Disease }
import ./plots { Amount, Crop, DiseaseScore, Harvest, Name, Plot, Score, Sugar, Trial, Yield }
import ./spelling
import ./validation

// `lines` has the line that each plot came from.
pub data Sheet { plots: List<Plot>, lines: List<Size> }

pub data MissingColumn { column: Text }
pub data TakenColumn { disease: Name }
pub data StrayQuote { line: Size }
pub data BadCell { line: Size, column: Text, cell: Text, expected: Expected }

pub table Expected | description: Str {
  a_name           | "a name"
  a_harvest        | "a whole number, with 1 for the plant cane"
  a_yield          | "t/ha above 0 and up to 1000, or lost or dead"
  lost_or_dead     | "lost if the plot gave no result, or dead if its cane died"
  still_dead       | "dead or lost, since this plot was dead at an earlier harvest"
  a_sugar_content  | "kg/t from 30 to 1000, not a percentage, or a blank if it wasn't sampled"
  a_score          | "a score of 0 or more, or a blank if it wasn't scored"
}

MissingColumn is Shown {
  fn text(self) -> Text { "there's no column \"{@column}\"" }
}

TakenColumn is Shown {
  fn text(self) -> Text {
    "the disease \"{@disease}\" needs a column of its own, so it needs another name"
  }
}

StrayQuote is Shown {
  fn text(self) -> Text {
    "line {@line}: a cell runs on into the next rows, so there may be a stray quote (\")"
  }
}

BadCell is Shown {
  fn text(self) -> Text {
    "line {@line}: {@column} is \"{@cell}\", but should be {@expected.description}"
  }
}

const fixed_columns: List<Text> = ["site", "trial", "harvest", "variety", "plot", "yield", "sugar"]

// Each disease needs a column too, so that a misspelled heading can't hide its scores. Other
// columns are ignored.
pub fn parse(text: Str, diseases: [Disease]) -> Sheet {
  // No disease's scores come from a column that holds something else.
  claim if succeeds {
    every disease in diseases {
      every column in fixed_columns { spelling.key(disease.name) != spelling.key(column) }
    }
  }

  clash = diseases.first_where(
    disease => fixed_columns.any(column => spelling.key(column) == spelling.key(disease.name))
  )
  if clash is some(disease) { fail TakenColumn { disease: disease.name } }

  separator = csv.guess_separator(text)
  if find_swallowing_row(text, separator) is some(line) { fail StrayQuote { line } }

  var reader = open_rows(text, separator)
  for column in fixed_columns + diseases.map(disease => Text(disease.name)) {
    if not reader.names.has(spelling.key(column)) { fail MissingColumn { column } }
  }

  var sheet = Sheet { plots: [], lines: [] }
  while reader.next() {
    if reader.row.all(cell => cell.is_blank()) { continue }
    sheet.plots.push(read_plot(reader, diseases))
    sheet.lines.push(reader.line)
  }

  // `evaluate` asks this too, since its callers may build their own plots. Here it's a mistake in a
  // cell, so it's reported like the others, before any mistake in the names.
  if validation.find_blank_after_death(sheet.plots) is some(position) {
    fail bad_yield(text, separator, sheet.lines[position], :still_dead)
  }

  sheet
}

fn open_rows(text: Str, separator: csv.Separator) -> csv.Reader {
  var reader = csv.named_reader(text, separator)
  reader.rename_columns(heading => spelling.key(heading))
  reader
}

// Goes back to a row to quote its yield, since a Plot doesn't keep how that was written.
fn bad_yield(text: Str, separator: csv.Separator, line: Size, expected: Expected) -> BadCell {
  var reader = open_rows(text, separator)
  while reader.next() {
    if reader.line == line { return cell(reader, "yield").is_not(expected) }
  }

  panic("that line was read before")
}

// A lone quote, such as a ditto mark, opens a cell that runs on to the next one and takes in the
// rows between. Returns the line where such a row starts. This reads the sheet without its column
// names, since the row may be the headings, or be left with the wrong number of cells.
fn find_swallowing_row(text: Str, separator: csv.Separator) -> Size? {
  if not text.has('"') { return none }

  var reader = csv.reader(text, separator), headings: Size? = none

  // `parse` reports invalid CSV when it gets there.
  while (reader.next() catch _ { false }) {
    columns = headings else reader.row.size
    headings = columns
    if reader.row.any(cell => holds_a_row(cell, separator, columns)) { return reader.line }
  }

  none
}

fn holds_a_row(cell: Str, separator: csv.Separator, columns: Size) -> Bool {
  (cell.has('\n') or cell.has('\r')) and cell.bytes.count(byte => byte == separator) >= columns - 1
}

fn read_plot(row: csv.Reader, diseases: [Disease]) -> Plot {
  Plot {
    trial: Trial { site: cell(row, "site").name(), name: cell(row, "trial").name() },
    harvest: cell(row, "harvest").harvest(),
    variety: cell(row, "variety").name(),
    label: cell(row, "plot").name(),
    crop: cell(row, "yield").crop(),
    sugar: cell(row, "sugar").sugar(),
    scores: diseases.filter_map(disease => {
      DiseaseScore { disease: disease.name, score: try score_cell(row, disease).score() }
    }),
  }
}

type Cell { line: Size, column: Str, text: Str }

// Each fixed column's name is already its key.
fn cell(row: csv.Reader, column: Str) -> Cell { cell_under(row, column, column) }

fn score_cell(row: csv.Reader, disease: Disease) -> Cell {
  cell_under(row, spelling.key(disease.name), disease.name)
}

fn cell_under(row: csv.Reader, key: Str, column: Str) -> Cell {
  from row, column

  text = row.get(key) else panic("the columns were checked")
  Cell { line: row.line, column, text: unicode.trim(text) }
}

fn Cell.name(self) -> Name { Name.of(@text) else fail @is_not(:a_name) }

fn Cell.harvest(self) -> Harvest {
  number = @text.to_int() else fail @is_not(:a_harvest)
  Harvest.of(number) else fail @is_not(:a_harvest)
}

fn Cell.crop(self) -> Crop {
  if @is_blank() { return :blank }
  if @text.equals_no_case_ascii("lost") { return :lost }
  if @text.equals_no_case_ascii("dead") { return :dead }

  tonnes = @amount(:a_yield)
  if tonnes == 0 { fail @is_not(:lost_or_dead) }
  :weighed(Yield.of(tonnes) else fail @is_not(:a_yield))
}

fn Cell.sugar(self) -> Sugar? {
  if @is_missing() { return none }
  Sugar.of(@amount(:a_sugar_content)) else fail @is_not(:a_sugar_content)
}

fn Cell.score(self) -> Score? {
  if @is_missing() { return none }
  Score.of(@amount(:a_score)) else fail @is_not(:a_score)
}

fn Cell.is_blank(self) -> Bool { @text.is_empty() or @text.equals_no_case_ascii("NA") }

fn Cell.is_missing(self) -> Bool { @is_blank() or @text.equals_no_case_ascii("lost") }

// A comma is a decimal mark, since nothing in a sheet runs to thousands. A formula's result may
// have more places than an Amount, so it's rounded.
fn Cell.amount(self, expected: Expected) -> Amount {
  number = @text.replace(",", ".").to_float() else fail @is_not(expected)
  Amount.from_float(number, :half_up) else fail @is_not(expected)
}

fn Cell.is_not(self, expected: Expected) -> BadCell {
  BadCell { line: @line, column: @column, cell: @text, expected }
}
