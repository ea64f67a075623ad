// Decides whether a student can be told their chance, and whether it goes by the whole list or by
// area. The card and the screens only word the answer.
import ../../../share/area_odds { Outlook, Standing }
import ../../../share/areas { Area }
import ../../../share/odds { Chance }
import ../../../share/paper { Format }
import ../../../src/study { JoinedExam }
import ./tick_list { TickList }

// `misfits` says which areas' numbers don't fit the list.
pub type Prospect = misfits(Text) | too_few_topics | ready(Basis)

// What the chance is worked out from. By area, there's a standing for each area.
pub type Basis = whole_list(Standing) | by_area(List<Area>, List<Standing>)

pub fn of(exam: JoinedExam, ticks: TickList) -> Prospect {
  (listed, format) = (exam.areas_in_draw, exam.format)
  if not areas.fit(listed, format) { return :misfits(areas.misfits(listed)) }
  if exam.topics.size < format.drawn { return :too_few_topics }
  if format.is_by_area() {
    return :ready(:by_area(listed, area_odds.standings_in(listed, ticks.by_topic)))
  }

  (prepared, unprepared) = (ticks.prepared, ticks.unprepared())
  :ready(:whole_list(Standing {
    prepared,
    unprepared,
    drawn: format.drawn,
    minimum: format.answered,
  }))
}

// What one more topic would add in each area. Only an exam that's ready and by area has this.
pub fn Prospect.outlook(self, format: Format) -> Outlook? {
  :ready(:by_area(_, standings)) = self else return none
  area_odds.outlook(standings, format.answered)
}

pub fn Basis.chance(self, ticks: TickList, format: Format) -> Chance {
  match self {
    :whole_list(_) => odds.chance_for(ticks.by_topic, format)
    :by_area(_, standings) => area_odds.chance_with(standings, format.answered)
  }
}
