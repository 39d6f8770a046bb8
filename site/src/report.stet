// The grades as a spreadsheet, for the catalogue.
import csv
import ./rules/grading { grounds, standing_of }
import ./rules/marks { marks_of }
import ./rules/survey { Survey }
import ./wording

// Excel needs this to read the file as UTF-8.
const byte_order_mark = "\u{feff}"

pub fn grades_csv(survey: Survey) -> Text {
  var sheet = csv.Writer.for_people(',', [:words, :words, :words, :words, :words, :words, :words])
  sheet.write_row(["Label", "Note", "Grade", "Status", "Evidence", "Confirmed", "Borderline with"])
  graded = marks_of(survey)
  for id, piece in survey.tray.pieces {
    described = wording.standing(survey.tray, standing_of(survey, id))
    if graded.get(id) is some(marks) {
      links = grounds(survey, id).flat_map(found => found.chain)
      evidence = links.map(
        link => "#{link.comparison.number} {wording.judgment(survey.tray, link.comparison)}"
      )
      sheet.write_row([
        piece.label,
        piece.note,
        described,
        "Graded",
        evidence.join("; "),
        if marks.is_confirmed() { "Yes" } else { "No" },
        wording.borderline_grades(survey.tray, marks).join("; "),
      ])
    } else {
      sheet.write_row([piece.label, piece.note, "", described, "", "", ""])
    }
  }

  "{byte_order_mark}{sheet.take_text()}"
}
