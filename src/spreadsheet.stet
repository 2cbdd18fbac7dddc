// The whole collection's release years, as a file for a spreadsheet.
import csv
import server/backend { Request, User }
import server/http
import server/sheets
import ../share/years { dutch_year }
import ./collection
import ./state { database }

pub fn download(user: User, request: Request) -> http.Response {
  this_year = dutch_year(Clock.now())
  works = database.read(request, db => collection.rows(db, user, this_year, _ => true))
  var sheet = csv.Writer.for_people(',', [:codes, :words, :words])
  sheet.write_row(["Number", "Title", "Makers", "Earliest release", "Latest release", "Status"])
  for work in works {
    (earliest, latest) = (cell(work.release.earliest), cell(work.release.latest))
    sheet.write_row([work.number, work.title, work.makers, earliest, latest, work.status.title])
  }

  sheets.download("release-years.csv", sheet)
}

fn cell(year: Int?) -> Text { year.map(it => "{it}") else "" }
