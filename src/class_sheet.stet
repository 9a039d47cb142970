// The class overview as a file for a spreadsheet.
import csv
import server/backend { Staff }
import server/http
import server/sheets
import ./overview

pub fn download(staff: Staff) -> http.Response {
  everyone = overview.whole_class(staff) catch _ { panic("an instructor may see everyone") }
  var sheet = csv.Writer.for_people(',', [:words, :words])
  headings: List<Text> = ["Learner", "Email", "Confirmed"]
  sheet.write_row(headings + everyone.skills.map(skill => skill.title))
  for learner in everyone.learners {
    about: List<Text> = [learner.name, learner.email, "{learner.confirmed}"]
    sheet.write_row(about + learner.statuses.map(status => Text(status.label)))
  }

  sheets.download("sign-offs.csv", sheet)
}
