// Plays generated steps on the server and on a plain model of NOTES.md, which shares no logic with
// it. The proofs would also hold of a server that refused too much, and this wouldn't.
import calls { Edit, Seen }
import server/scenarios { TestClient, kill, start }
import ../share/areas { Entry, Numbers }
import ../share/marks { Mark, Points }
import ../share/progress { Progress, Stage }
import ./account
import ./exam_day
import ./exams
import ./main { play }
import ./marking
import ./orals
import ./roster
import ./seats
import ./study
import ./topics
import ./helpers/accounts { id_of, professor, rename }
import ./helpers/exam_setup { code_of, five_topics, set_exam, topics_of }
import ./helpers/rooms { Room, drawn_by, enrolled }

type Who = lise | max
type Score = Int where -1 <= it <= 11
type Place = Int where 0 <= it <= 2

// Two names are the same to a reader if they have the same `person`.
table Name  | typed: Str          | person: Who {
  lise      | "lise"              | :lise
  loud_lise | " LI\u{ad}SE\u{a0}" | :lise
  max       | "max"               | :max
  loud_max  | "Max\u{200b}"       | :max
}

// Numbers by area, which all draw three topics. A topic that's added has no area.
type Plan = one_from_each | both_from_optics | with_new_topics | only_matter

data Share { area: Text, drawn: Int, minimum: Int }

fn Plan.shares(self) -> List<Share> {
  rows: List<(Str, Int, Int)> = match self {
    :one_from_each => [("Optics", 1, 1), ("Matter", 2, 1)]
    :both_from_optics => [("Optics", 2, 2), ("Matter", 1, 0)]
    :with_new_topics => [("Optics", 1, 0), ("Matter", 1, 0), ("", 1, 1)]
    :only_matter => [("Matter", 3, 2)]
  }

  rows.map(((area, drawn, minimum)) => Share { area, drawn, minimum })
}

table area_of(title: Str) -> Str {
  "Spin" or "Lasers"                 => "Optics"
  "Phonons" or "Plasmas" or "Quarks" => "Matter"
  else                               => ""
}

type Step =
  | add_topic
  | remove_first_topic
  | move_first_topic
  | set_numbers(Plan?)
  | start_exam
  | postpone
  | call(Who, Bool)
  | call_everyone
  | record_absence(Who)
  | undo_absence(Who)
  | join(Who)
  | rename(Who, Name)
  | leave(Who)
  | remove(Who)
  | tick(Who, Place, Bool)
  | draw(Who)
  | choose(Who, Place, Place)
  | mark(Who, Score, Score?)
  | release(Bool)
  | crash

// ## The model

// The exam draws three topics, has two answered, and is marked out of 10. Topics go by their
// titles.
data Model {
  titles: List<Text>,
  added: Int = 0,
  plan: Plan? = none,
  stage: Stage = :preparing,
  students: List<Student> = [Student {}, Student {}],
  names: List<Name> = [:lise, :max],
}

data Student {
  has_seat: Bool = true,
  is_called: Bool = false,
  is_absent: Bool = false,
  ticks: List<Text> = [],
  drawn: List<Int> = [],
  drew_as: Name? = none,
  chosen: List<Int> = [],
  scores: List<Int?> = [],
}

fn Model.allows(self, step: Step) -> Bool {
  is_preparing = @stage is :preparing
  has_draws = @students.any(it => not it.drawn.is_empty())
  match step {
    :add_topic => is_preparing
    :remove_first_topic | :move_first_topic => is_preparing and not @titles.is_empty()
    :set_numbers(plan) => is_preparing and @suits(plan)
    :start_exam => @titles.size >= 3 and @suits(@plan)
    :postpone => not has_draws
    :call(who, is_called) => {
      not is_preparing and @of(who).has_seat and (is_called or @of(who).drawn.is_empty())
    }
    :call_everyone => {
      not is_preparing
        and not (@has_namesakes() and @students.any(it => it.progress(true) is :waiting))
    }
    :record_absence(who) => not is_preparing and @of(who).has_seat and not @of(who).is_marked()
    :undo_absence(who) => not is_preparing and @of(who).has_seat
    :join(_) | :rename(_, _) | :crash => true
    :leave(who) => @of(who).has_seat and @of(who).drawn.is_empty() and not @of(who).is_absent
    :remove(who) => @of(who).drawn.is_empty()
    :tick(who, place, _) => @of(who).has_seat and place < @titles.size
    :draw(who) => @of(who).is_called or not @of(who).drawn.is_empty()
    :choose(who, first, second) => {
      Student { drawn, chosen, .. } = @of(who)
      first != second
        and not drawn.is_empty()
        and @shares().all(it => @count_in(it.area, [drawn[first], drawn[second]]) >= it.minimum)
        and (chosen.is_empty() or (chosen.has(drawn[first]) and chosen.has(drawn[second])))
    }
    :mark(who, first, second) => {
      not @of(who).chosen.is_empty()
        and not @of(who).is_absent
        and 0 <= first <= 10
        and 0 <= (second else 0) <= 10
    }
    :release(_) => has_draws
  }
}

fn Model.of(self, who: Who) -> Student { @students[Int(who)] }

fn Model.shares(self) -> List<Share> { @plan?.shares() else [] }

fn Model.suits(self, plan: Plan?) -> Bool {
  shares = plan?.shares() else return true
  @titles.all(title => shares.any(it => it.area == area_of(title)))
    and shares.all(it => @titles.count(title => area_of(title) == it.area) >= it.drawn)
}

fn Model.count_in(self, area: Str, numbers: [Int]) -> Int {
  numbers.count(number => area_of(@titles[number - 1]) == area)
}

fn Model.name_in_exam(self, who: Who) -> Name { @of(who).drew_as else @names[Int(who)] }

fn Model.has_namesakes(self) -> Bool {
  @students.all(it => it.has_seat) and @name_in_exam(:lise).person == @name_in_exam(:max).person
}

// `lots` has what the server has drawn for each student, which the model can't foresee.
fn Model.follow(edit self, step: Step, lots: [List<Int>]) {
  match step {
    :add_topic => {
      @titles.push("New {@added}")
      @added += 1
    }
    :remove_first_topic => _ = @titles.remove(0)
    :move_first_topic => @titles = @titles[1..].list() + [@titles[0]]
    :set_numbers(plan) => @plan = plan
    :start_exam => if @stage is :preparing { @stage = :examining }
    :postpone => {
      @stage = :preparing
      for edit student in @students { (student.is_called, student.is_absent) = (false, false) }
    }
    :call(who, is_called) => {
      @students[Int(who)].is_called = is_called
      if is_called { @students[Int(who)].is_absent = false }
    }
    :call_everyone => for edit student in @students {
      if student.has_seat and not student.is_absent { student.is_called = true }
    }
    :record_absence(who) => @students[Int(who)] = Student {
      ..@of(who),
      is_called: false,
      is_absent: true,
    }
    :undo_absence(who) => @students[Int(who)].is_absent = false
    :join(who) => @students[Int(who)].has_seat = true
    :rename(who, name) => @names[Int(who)] = name
    :leave(who) => @students[Int(who)] = Student { has_seat: false }
    :remove(who) => @students[Int(who)] = Student { has_seat: false, ticks: @of(who).ticks }
    :tick(who, place, is_prepared) => {
      title = copy @titles[place]
      @students[Int(who)].ticks.retain(other => other != title)
      if is_prepared { @students[Int(who)].ticks.push(title) }
    }
    :draw(who) => if @of(who).drawn.is_empty() {
      expect lots[Int(who)].size == 3
      expect @shares().all(it => @count_in(it.area, lots[Int(who)]) == it.drawn)
      @students[Int(who)].drawn = lots[Int(who)]
      @students[Int(who)].drew_as = @names[Int(who)]
    }
    :choose(who, first, second) => if @of(who).chosen.is_empty() {
      @students[Int(who)].chosen = [@of(who).drawn[first], @of(who).drawn[second]]
      @students[Int(who)].scores = [none, none]
    }
    :mark(who, first, second) =>
      @students[Int(who)].scores = [Int(first), second.map(it => Int(it))]
    :release(is_released) => @stage = if is_released { :marks_released } else { :examining }
    :crash => {}
  }
}

fn Student.is_marked(self) -> Bool { not @scores.is_empty() and not @scores.has(none) }

fn Student.progress(self, sees_marks: Bool) -> Progress {
  if @is_absent { return :absent }
  if sees_marks and @is_marked() { return :marked }
  if not @chosen.is_empty() { return :chosen }
  if not @drawn.is_empty() { return :drawn }
  if @is_called { :called } else { :waiting }
}

fn Student.sheet(self, sees_marks: Bool) -> List<Mark> {
  List.filled_by(@chosen.size, at => {
    Mark { number: @chosen[at], points: if sees_marks { points_for(@scores[at]) } else { none } }
  })
}

fn points_for(score: Int?) -> Points? { score.map(it => Points.units(100 * it)) }

// ## The server

fn Room.client(self, who: Who) -> TestClient {
  if who is :lise { @lise } else { @classmates[who.name].0 }
}

fn Room.id_of(self, who: Who) -> Text {
  if who is :lise { @lise_id } else { @classmates[who.name].1 }
}

// Returns the reply's status.
fn Room.send(self, step: Step, model: Model) -> Int {
  Room { id, noether, .. } = self
  listed = topics_of(noether, id)
  reply = match step {
    :add_topic => noether.post_call(Server.topics.add(id, "New {model.added}"))
    :remove_first_topic => {
      noether.post_call(Server.topics.remove(id, Seen.of(listed.first() else return 404)))
    }
    :move_first_topic => noether.post_call(Server.topics.move(id, listed.first()?.id else "", none))
    :set_numbers(plan) => {
      exam = noether.send(Server.exams.one(id))
      if plan?.shares() is some(shares) {
        was = areas.numbers_of(exam.areas_on_list, exam.format)
        entries = shares.map(it => Entry { area: it.area, drawn: it.drawn, minimum: it.minimum })
        noether.post_call(Server.exams.draw_by_area(id, Edit.of(was, Numbers { ..was, entries })))
      } else {
        noether.post_call(Server.exams.change_format(id, Edit.of(exam.format, exam.format)))
      }
    }
    :start_exam => noether.post_call(Server.exam_day.start(id))
    :postpone => noether.post_call(Server.exam_day.postpone(id))
    :call(who, is_called) => noether.post_call(Server.exam_day.call(id, @id_of(who), is_called))
    :call_everyone => noether.post_call(Server.exam_day.call_everyone(id))
    :record_absence(who) => noether.post_call(Server.exam_day.record_absence(id, @id_of(who)))
    :undo_absence(who) => noether.post_call(Server.exam_day.undo_absence(id, @id_of(who)))
    :join(who) => @client(who).post_call(Server.seats.join(code_of(noether, id)))
    :rename(who, name) => {
      change = Edit<account.UserName>.of(model.names[Int(who)].typed, name.typed)
      @client(who).post_call(Server.account.rename(change))
    }
    :leave(who) => @client(who).post_call(Server.seats.leave(id))
    :remove(who) => noether.post_call(Server.roster.remove(id, @id_of(who)))
    :tick(who, place, is_prepared) => {
      @client(who).post_call(Server.study.tick(id, listed.get(place)?.id else "", is_prepared))
    }
    :draw(who) => @client(who).post_call(Server.orals.draw(id))
    :choose(who, first, second) => {
      drawn = model.of(who).drawn
      numbers: List<Int> = [drawn.get(first) else 1, drawn.get(second) else 2]
      @client(who).post_call(Server.orals.choose(id, numbers))
    }
    :mark(who, first, second) => {
      was = model.of(who)
      now = Student { ..was, scores: [Int(first), second.map(it => Int(it))] }
      change = Edit.of(was.sheet(true), now.sheet(true))
      noether.post_call(Server.marking.save(id, @id_of(who), change))
    }
    :release(is_released) => noether.post_call(Server.exam_day.release_marks(id, is_released))
    :crash => {
      kill()
      start([])
      return 200
    }
  }

  reply.status()
}

fn Room.expect_to_show(self, model: Model) {
  roster = @noether.send(Server.roster.list(@id))
  expect roster.size == model.students.count(it => it.has_seat)
  for who in Who.all {
    student = model.of(who)
    joined = @client(who).send(Server.study.exams())
    expect joined.size == if student.has_seat { 1 } else { 0 }
    exam = joined.first() else continue
    expect exam.stage == model.stage
    expect exam.topics.map(it => Text(it.wording.title)) == model.titles
    expect exam.topics.map(it => exam.prepared.has(it.id))
      == model.titles.map(title => student.ticks.has(title))
    expect (exam.draw?.numbers else []) == student.drawn
    sees_marks = model.stage is :marks_released and student.is_marked()
    expect exam.marks == student.sheet(sees_marks) and exam.progress == student.progress(sees_marks)

    row = roster.first_where(it => it.id == @id_of(who)) else panic("they have a seat")
    expect row.name == model.name_in_exam(who).typed and row.has_namesake == model.has_namesakes()
    expect row.drawn == student.drawn and row.chosen == student.chosen
    expect row.marks == student.sheet(true) and row.progress == student.progress(true)
    expect row.result
      == if student.is_marked() {
        some(Points.units(50 * student.scores.sum(score => score else 0)))
      } else {
        none
      }
  }
}

// ## The test

// Steps at random would seldom get as far as the marks, so each run begins with some of these.
const usual_day: List<Step> = [
  :tick(:lise, 0, true),
  :tick(:max, 1, true),
  :start_exam,
  :call(:lise, true),
  :draw(:lise),
  :choose(:lise, 2, 0),
  :mark(:lise, 7, 10),
  :release(true),
]

type Steps = List<Step> where it.size <= 30

test "the server allows, refuses and shows just what a plain model does" (
  max_name: Name,
  late_name: Name,
  absentee: Who?,
  steps: Steps,
) with scenarios {
  set_time_limit(2m)
  head_start = each(2, 4, 6, 8)
  plan = each(none, some(Plan.one_from_each))
  play(() => {
    noether = professor()
    id = set_exam(noether, "Optics:\nSpin\nLasers\nMatter:\nPhonons\nPlasmas\nQuarks")
    (lise, lise_id) = enrolled(noether, id, "lise")
    var server = Room { id, noether, lise, lise_id }
    server.classmates["max"] = enrolled(noether, id, "max")
    var model = Model { titles: five_topics.lines().map(line => Text(line)) }

    // Half the runs begin with namesakes, and each ends by trying to call everyone in, before and
    // after Lise renames herself.
    first = Step.rename(:max, max_name)
    ending: List<Step> = [:call_everyone, :rename(:lise, late_name), :call_everyone]
    var opening = [first, :set_numbers(plan)] + usual_day[..head_start].list()
    if absentee is some(who) { opening.push(:record_absence(who)) }
    for step in opening + steps + ending {
      status = server.send(step, model)
      if model.allows(step) {
        expect status == 200
        model.follow(step, Who.all.map(who => drawn_by(server.client(who), id) catch _ { [] }))
      } else {
        expect status is 400 | 403 | 404
      }

      server.expect_to_show(model)
    }
  })
}
