// The tables that let a surveyor check the findings by hand.
import unicode
import ./assessment { Assessment }
import ./figures { kilonewtons }
import ./linear { Vector }
import ./statics { Section }
import ./survey { Friction }
import ./verdict { Verdict }

pub fn text(found: Assessment) -> Text { weights_table(found) + crossings_table(found) }

fn weights_table(found: Assessment) -> Text {
  loading = found.loading
  columns = [loading.stone[..], loading.fill[..], loading.existing[..], loading.proposed[..]]
  var rows: List<List<Text>> = [["Weights in kN", "stone", "fill", "existing", "proposed"]]
  for block in 0..found.masonry.block_count() {
    rows.push(
      [found.masonry.block_name(block)] + columns.map(column => kilonewtons(column[block].force))
    )
  }

  totals = columns.map(column => kilonewtons(column.sum(weight => weight.force)))
  rows.push([Text("total")] + totals)
  format(rows)
}

data Column { title: Text, line: Vector }

fn verdict_columns(stage: Str, verdict: Verdict) -> List<Column> {
  :stands(least, greatest) = verdict else return []
  [("least", least), ("most", greatest)].map(((word, extreme)) => {
    Column { title: "{stage} {if extreme.is_limit { word } else { "sample" }}", line: extreme.line }
  })
}

fn crossings_table(found: Assessment) -> Text {
  var columns = verdict_columns("today", found.today)
  if found.has_proposal() { columns.append(verdict_columns("loaded", found.proposed)) }
  if found.collapse is :at(line, _) { columns.push(Column { title: "collapse", line }) }
  if columns.is_empty() { return "" }

  var rows: List<List<Text>> = [[Text("Thrust lines")] + columns.map(column => column.title)]
  for at, section in found.structure.sections {
    cells = columns.map(column => crossing_cell(section, column.line, found.structure.friction))
    rows.push([found.masonry.joints[at].name()] + cells)
  }

  "\n{format(rows)}"
    + "Each pair is where the line crosses the joint, from 0% at the inner edge to\n"
    + "100% at the outer, and how much of the joint's friction it uses.\n"
}

fn crossing_cell(section: Section, line: Vector, friction: Friction) -> Text {
  crossing = section.crossing(line) else return "no force"
  "{percent(crossing.place)} {percent(crossing.slant / F64(friction))}"
}

fn percent(fraction: F64) -> Text { "{(fraction * 100).to_fixed(0)}%".pad_start(4) }

fn format(rows: [List<Text>]) -> Text {
  unicode.format_table(rows, [:left, :right, :right, :right, :right, :right])
}
