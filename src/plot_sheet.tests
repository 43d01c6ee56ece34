import ./samples { plot, sample_criteria }

const header = "site,trial,harvest,variety,plot,yield,sugar,smut\n"

fn read(text: Str) -> Sheet { parse(text, sample_criteria().diseases) }

fn read_row(row: Str) -> Plot { read("{header}{row}\n").plots[0] }

fn smut(score: Score) -> List<DiseaseScore> { [DiseaseScore { disease: "smut", score }] }

test "a row is a plot" {
  expect read_row("Araras,T1,2,A,1,101.5,140,2")
    == Plot { ..plot("A", :weighed(101.5), 2, 140), scores: smut(2) }
}

test "a sheet from a Brazilian spreadsheet" {
  sheet = read(
    "\u{feff}Variety;Notes; Site ;Trial;Harvest;Plot;Yield;Sugar;SMUT\r\n;;;;;;;;\r\nA ;wet, late;Araras;T1;1;1;101,333333333333;140,5;0\r\n"
  )
  expect sheet == Sheet {
    plots: [Plot { ..plot("A", :weighed(101.3333), 1, 140.5), scores: smut(0) }],
    lines: [3],
  }
}

test "a missing yield is a lost plot, which keeps its scores" {
  missing = each("", " ", "NA", "lost", "Lost")
  expect read_row("Araras,T1,1,A,1,{missing},{missing},9")
    == Plot { ..plot("A", :lost), scores: smut(9) }
  expect read_row("Araras,T1,1,A,1,dead,,{missing}") == plot("A", :dead)
}

test "a yield of zero has to be spelled out as lost or dead" {
  zero = each("0", "0.0", "-0", "0.00001")
  expect read_row("Araras,T1,1,A,1,{zero},,") fails BadCell { line: 2, expected: :lost_or_dead, .. }
}

test "a cell that's out of range is refused" {
  bad = each("-1", "1000.1", "1e400", "nan", "inf", "12 t", "1.2.3")
  expect read_row("Araras,T1,1,A,1,{bad},,") fails BadCell { expected: :a_yield, .. }
  expect read_row("Araras,T1,1,A,1,90,{bad},") fails BadCell { expected: :a_sugar_content, .. }
  expect read_row("Araras,T1,1,A,1,90,0,") fails BadCell { expected: :a_sugar_content, .. }
  expect read_row("Araras,T1,1,A,1,90,,{each("-1", "S", "nan")}") fails BadCell {
    expected: :a_score,
    ..,
  }

  expect read_row("Araras,T1,{each("0", "1.5", "")},A,1,90,,") fails BadCell {
    expected: :a_harvest,
    ..,
  }

  expect read_row("Araras,T1,1, ,1,90,,") fails BadCell { column: "variety", .. }
}

test "every column has to be there, even with no rows" {
  expect read(header.replace("smut", "smutt")) fails MissingColumn { column: "smut" }
  expect read("") fails MissingColumn { column: "site" }
}
