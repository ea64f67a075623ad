// A professor's marks for one student, and the result that they come to.
import ./paper { Remarks }

pub type Points = Decimal(2)

// `number` is the topic's. `points` is none until it's been marked, so that a professor can save as
// the oral goes along.
pub data Mark { key number: Int, points: Points? = none, comment: Remarks = "" }

pub fn Mark.is_on_scale(self, top_mark: Int) -> Bool {
  claim result == (if @points is some(given) { 0 <= given.units <= 100 * top_mark })

  points = @points else return true
  0 <= points.units <= 100 * top_mark
}

// The mean to two places, with a half rounded up. There's none until every topic has its mark.
pub fn mean(marks: [Mark]) -> Points? {
  claim (result is none) == (marks.is_empty() or marks.any(mark => mark.points is none))
  claim if result is some(mean) and marks.all(mark => hundredths(mark) >= 0) {
    -marks.size < 2 * (mean.units * marks.size - marks.sum(hundredths)) <= marks.size
  }

  if marks.is_empty() { return none }
  var total: Points = 0
  for mark in marks { total += try mark.points }
  total.div(marks.size, :half_up)
}

spec fn hundredths(mark: Mark) -> Int { mark.points?.units else 0 }
