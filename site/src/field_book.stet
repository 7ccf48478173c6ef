// The rows as a spreadsheet, to print or take into the field.
import browser
import csv
import ../../share/calendar
import ../../share/plan { Plan }

pub fn file(plan: Plan) -> File {
  var sheet =
    csv.Writer.for_people(',', [:general, :words, :general, :words, :general, :general, :words])
  sheet.write_row([
    "Row", "Variety", "Sowing date", "Stage", "First flowers", "Last flowers", "Claimed by",
  ])
  for sowing in plan.sowings.sorted_by(it => it.placement.row) {
    cells: List<Text> = [
      "{sowing.placement.row}",
      sowing.variety_name,
      "{sowing.placement.date}",
      sowing.stage.name,
      "{calendar.date_of(sowing.flowering.first)}",
      "{calendar.date_of(sowing.flowering.last)}",
      sowing.claimant_names().join(", "),
    ]
    sheet.write_row(cells)
  }

  // Without the byte-order mark, Excel garbles a name such as Peña.
  File(["\u{feff}{sheet.take_text()}"], "{plan.season.name}.csv")
}
