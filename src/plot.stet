// What `analyze --csv` prints.
import csv
import ./analysis { Analysis, Finding }
import ./tracks { full_name }
import ./wording { level, order_label }

// Every point of every curve, for plotting.
pub fn curves_csv(found: Analysis) -> Text {
  // After the header it has a row for each point, which begins with all the names in its track.
  claim csv.rows(result, ',') returns rows
    and rows.size > 0
    and first_cells(rows[1..]) == name_column(found.findings)

  var rows: List<List<Text>> = [
    ["sources", "order", "rpm", "hertz", "level_db", "background_db", "whine"],
  ]
  for done, finding in found.findings {
    invariant rows.size > 0 and first_cells(rows[1..]) == name_column(found.findings[..done])

    rows.append(curve_rows(finding))
  }

  csv_text(rows)
}

spec fn first_cells(rows: [List<Text>]) -> [[u8]] {
  rows.map(row => if row.size > 0 { row[0].bytes } else { "" })
}

spec fn name_column(findings: [Finding]) -> [[u8]] {
  findings.flat_map(finding => finding.curve.map(_ => full_name(finding.track)))
}

fn curve_rows(finding: Finding) -> List<List<Text>> {
  claim result.size == finding.curve.size
  claim every row in result { row.size == 7 and row[0] == full_name(finding.track) }

  finding.curve.map(point => [
    finding.track.name(),
    order_label(finding.track),
    point.rpm.to_fixed(1),
    point.hertz.to_fixed(1),
    level(point.power),
    level(point.background),
    if point.is_whine() { "yes" } else { "no" },
  ])
}

fn csv_text(rows: [List<Text>]) -> Text {
  proved require every row in rows { row.size == 7 }
  claim csv.rows(result, ',') returns read_back and read_back == rows

  var out = csv.Writer.for_programs(',', line_ending: :lf)
  for done, row in rows {
    spec before = out.pending_text()
    out.write_row(row)
    proof csv.written_table_grows(out.pending_text(), before, rows, done, out)
  }

  proof csv.written_table_reads_back(out.pending_text(), rows, ',', false)
  out.take_text()
}
