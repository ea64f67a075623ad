// The spreadsheet that a professor downloads for the examinations office.
import browser
import csv
import locale
import ../../../share/marks { Points }
import ../../../src/exams { OwnExam }
import ../../../src/roster { Candidate }
import ../wording

pub fn download(exam: OwnExam, candidates: List<Candidate>) {
  Files.download(File([text(exam, candidates)], "{exam.details.title}.csv"))
}

// There's a row for each student, with three columns for each topic that they answer.
fn text(exam: OwnExam, take candidates: List<Candidate>) -> Text {
  var sheet = csv.Writer.for_people(',')
  var header: List<Text> = [
    "Student",
    "Email",
    "Result out of {exam.format.top_mark}",
    "Topics drawn",
  ]
  for n in 1..=exam.format.answered { header += ["Topic {n}", "Mark {n}", "Comment {n}"] }
  sheet.write_row(header)

  locale.sort_by(edit candidates, candidate => candidate.name)
  for candidate in candidates {
    var row = cells(exam, candidate)
    row.grow_by(header.size - row.size, "")
    sheet.write_row(row)
  }

  // Excel needs this mark to read names as UTF-8.
  "\u{feff}{sheet.take_text()}"
}

fn cells(exam: OwnExam, candidate: Candidate) -> List<Text> {
  is_absent = candidate.progress is :absent
  result: Text = if is_absent { "Absent" } else { points_cell(candidate.result) }
  var row: List<Text> = [candidate.name, candidate.email, result]

  // A mark or a comment that was given is always downloaded, even if the oral was then broken off.
  if is_absent and candidate.marks.all(mark => mark.points is none and mark.comment.is_empty()) {
    return row
  }

  row.push(candidate.drawn.map(number => "#{number}").join(" "))
  for mark in candidate.marks {
    row += [wording.topic_name(exam.topics, mark.number), points_cell(mark.points), mark.comment]
  }

  row
}

fn points_cell(points: Points?) -> Text { points?.text() else "" }
