import random
import ./samples { plot, sample_criteria }

const header = "site,trial,harvest,variety,plot,yield,sugar,smut\n"

fn read(text: Str) -> Sheet { parse(text, sample_criteria().diseases) }

fn read_row(row: Str) -> Plot { read("{header}{row}\n").plots[0] }

fn smut(score: Score) -> List<DiseaseScore> { [DiseaseScore { disease: "smut", score }] }

test "a row is a plot" {
  expect read_row("Araras,T1,2,A,1,101.5,140,2")
    == Plot { ..plot("A", :weighed(101.5), 2, 140), scores: smut(2) }
}

test "a sheet from a Brazilian spreadsheet" {
  sheet = read(
    "\u{feff}Variety;Notes; Site ;Trial;Harvest;Plot;Yield;Sugar;SMUT\r\n;;;;;;;;\r\nA ;wet, late;Araras;T1;1;1;101,333333333333;140,5;0\r\n"
  )
  expect sheet == Sheet {
    plots: [Plot { ..plot("A", :weighed(101.3333), 1, 140.5), scores: smut(0) }],
    lines: [3],
  }
}

test "a missing yield is blank or lost, and the plot keeps its scores" {
  (missing, crop) =
    each(("", Crop.blank), (" ", :blank), ("NA", :blank), ("lost", :lost), ("Lost", :lost))
  expect read_row("Araras,T1,1,A,1,{missing},{missing},9")
    == Plot { ..plot("A", crop), scores: smut(9) }
  expect read_row("Araras,T1,1,A,1,dead,,{missing}") == plot("A", :dead)
}

test "a yield of zero has to be spelled out as lost or dead" {
  zero = each("0", "0.0", "-0", "0.00001")
  expect read_row("Araras,T1,1,A,1,{zero},,") fails BadCell { line: 2, expected: :lost_or_dead, .. }
}

test "a cell that's out of range is refused" {
  bad = each("-1", "1000.1", "1e400", "nan", "inf", "12 t", "1.2.3")
  expect read_row("Araras,T1,1,A,1,{bad},,") fails BadCell { expected: :a_yield, .. }
  expect read_row("Araras,T1,1,A,1,90,{bad},") fails BadCell { expected: :a_sugar_content, .. }
  expect read_row("Araras,T1,1,A,1,90,{each("0", "0.0001", "29.9999")},") fails BadCell {
    expected: :a_sugar_content,
    ..,
  }

  expect read_row("Araras,T1,1,A,1,90,,{each("-1", "S", "nan")}") fails BadCell {
    expected: :a_score,
    ..,
  }

  expect read_row("Araras,T1,{each("0", "1.5", "")},A,1,90,,") fails BadCell {
    expected: :a_harvest,
    ..,
  }

  expect read_row("Araras,T1,1, ,1,90,,") fails BadCell { column: "variety", .. }
}

test "every column has to be there, even with no rows" {
  expect read(header.replace("smut", "smutt")) fails MissingColumn { column: "smut" }
  expect read("") fails MissingColumn { column: "site" }
}

test "a second column for a disease can't hide its scores" {
  expect read(
    "{each("smut", "SMUT", "s mut")},{header}9,Araras,T1,1,A,1,90,140,1\n"
  ) fails csv.ParseError { kind: :duplicate_column, .. }
}

test "a row whose cells have shifted is refused" {
  expect read_row(each("Araras,T1,1,A,1,90,5,140,9", "Araras,T1,1,A,1,90,9")) fails csv.ParseError {
    kind: :wrong_cell_count,
    ..,
  }
}

test "the limits themselves are accepted" {
  expect read_row("Araras,T1,1,A,1,1000,1000,") == plot("A", :weighed(1000), sugar: 1000)
  expect read_row("Araras,T1,1,A,1,0.00005,30,") == plot("A", :weighed(0.0001), sugar: 30)
}

// A cell is read through a float, which holds any score up to this limit to four places.
type FieldScore = Score where it <= 1_000_000

data Row { harvest: Harvest, crop: Crop, sugar: Sugar?, smut: FieldScore?, rust: FieldScore? }

fn written(amount: Amount?, is_brazilian: Bool) -> Text {
  known = amount else return ""
  if is_brazilian { known.text().replace(".", ",") } else { known.text() }
}

test "any plots read back as they were written" (rows: List<Row>, is_brazilian: Bool, seed: u64) {
  var headings = fixed_columns + ["smut", "rust"], rng = random.new(seed)
  rng.shuffle(edit headings)
  separator = if is_brazilian { ";" } else { "," }

  var text = "{headings.join(separator)}\n", plots = List<Plot>()
  for at, row in rows {
    cells = headings.map(heading => match heading {
      "site" => Text("S{at}")
      "trial" => "T{at}"
      "harvest" => "{row.harvest}"
      "variety" => "V{at}"
      "plot" => "P{at}"
      "yield" if row.crop is :weighed(tonnes) => written(tonnes, is_brazilian)
      "yield" if row.crop is :blank => ""
      "yield" => if row.crop is :dead { "dead" } else { "lost" }
      "sugar" => written(row.sugar, is_brazilian)
      "smut" => written(row.smut, is_brazilian)
      else => written(row.rust, is_brazilian)
    })

    text.add("{cells.join(separator)}\n")

    var expected = plot(
      "V{at}",
      row.crop,
      row.harvest,
      row.sugar,
      Trial { site: "S{at}", name: "T{at}" },
      "P{at}",
    )
    if row.smut is some(score) {
      expected.scores.push(DiseaseScore { disease: "smut", score })
    }

    if row.rust is some(score) {
      expected.scores.push(DiseaseScore { disease: "rust", score })
    }

    plots.push(expected)
  }

  diseases = sample_criteria().diseases + [Disease { name: "rust", disqualifying_score: 6 }]
  expect parse(text, diseases).plots == plots
}

table Written | cell: Str {
  blank       | ""
  spaces      | "  "
  not_known   | "NA"
  lower_case  | "na"
  lost        | "lost"
  dead        | "Dead"
  weighed     | "90"
}

// Four of these are other plots, which differ from the first in one way each.
table Place     | cells: Str | label: Str | plot: Int {
  first         | "S,T,A"    | "B1"       | 1
  respelled     | "S,T,A"    | "b 1"      | 1
  other_site    | "Z,T,A"    | "B1"       | 2
  other_trial   | "S,Z,A"    | "B1"       | 3
  other_variety | "S,T,Z"    | "B1"       | 4
  other_number  | "S,T,A"    | "B2"       | 5
}

type EarlyHarvest = Int where 1 <= it <= 4

data Entry { place: Place, harvest: EarlyHarvest, written: Written }

test "a sheet is refused at its first blank after a death, and only then" (entries: List<Entry>) {
  var text = "site,trial,variety,plot,harvest,yield,sugar,smut\n"
  for one in entries {
    text.add("{one.place.cells},{one.place.label},{one.harvest},{one.written.cell},,\n")
  }

  revived = entries.find_where(one => {
    one.written is :blank | :spaces | :not_known | :lower_case and entries.any(other => {
      other.written is :dead and other.place.plot == one.place.plot and other.harvest < one.harvest
    })
  })

  sheet = read(text) catch e {
    expect e is BadCell(bad) and bad.column == "yield" and bad.line - 2 == revived
    return
  }

  expect revived is none and sheet.plots.size == entries.size
}

test "a blank goes by the plot's earliest death, even if it was weighed in between" {
  rows = ["4,A,1,dead", "3,A,1,NA", "2,A,1,20", "1,A,1,dead"].map(row => "Araras,T1,{row},,\n")
  expect read(header + rows.join("")) fails BadCell {
    line: 3,
    cell: "NA",
    expected: :still_dead,
    ..,
  }
}

fn with_notes(rows: Str) -> Sheet { read("{header.trim()},notes\n{rows}\n") }

test "a note of several lines is refused once it has as many separators as the headings" {
  first = "Araras,T1,1,A,1,90,,,\"wet\nlate\"\n\n"
  expect with_notes("{first}Araras,T1,2,A,1,90,,,\"a,b,c,d\ne,f,g,h,i;j\"").lines == [2, 5]
  expect with_notes("{first}Araras,T1,2,A,1,90,,,\"a,b,c,d\ne,f,g,h,i,j\"") fails StrayQuote {
    line: 5,
  }
}

test "ditto marks are named even if they leave too few cells, or an open quote" {
  expect with_notes(
    each(
      "Araras,T1,1,A,1,90,,\",\nAraras,T1,2,A,1,90,,9,\"",
      "Araras,T1,1,A,1,90,,,\"\nAraras,T1,2,A,1,90,,9,\"\nAraras,T1,3,A,1,90,,,\"",
    )
  ) fails StrayQuote { line: 2 }
}

// What a person might type in a column of notes. A comma stands for the sheet's separator.
table Note   | cell: Str {
  empty      | ""
  ditto      | "\""
  word       | "lodged"
  two_lines  | "\"cut green, in the rain\nsampled twice\""
  long_list  | "\"1,2,3,4,5,6,7,8,9,10\""
  has_inches | "\"2\"\" of rain\""
}

type NotesColumn = Int where 0 <= it <= 8

test "no row is lost among a sheet's notes, and only a ditto mark gets it refused" (
  heading: Note,
  notes: List<Note>,
  column: NotesColumn,
) {
  separator = each(",", ";", "\t")
  line_end = each("\n", "\r\n")
  var text = ""
  for at, note in [heading].list() + notes {
    row: Text = if at == 0 { header.trim() } else { "Araras,T1,1,A,{at},90,140,1" }
    var cells = row.split(',').map(cell => Text(cell))
    cells.insert(column, note.cell)
    text.add("{cells.join(",")}\n".replace(",", separator).replace("\n", line_end))
  }

  sheet = read(text) catch _ {
    expect heading is :ditto or notes.has(:ditto)
    return
  }

  expect sheet.plots.size == notes.size
}
