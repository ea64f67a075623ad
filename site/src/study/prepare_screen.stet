// A student ticks the topics that they can defend, and sees what that does to their chance.
import icons { Icon }
import text_search
import ../../../share/paper { Topic }
import ../../../src/study
import ../areas
import ./chance_panel { ChancePanel }
import ./frame { StudyFrame }

table Showing | title: Str {
  everything  | "All"
  to_do       | "To do"
  prepared    | "Prepared"
}

view PrepareScreen(id: Text) at "/exams/{id}/prepare" in StudyFrame {
  live exam = await Server.study.exam(id)

  // A tick counts at once, and goes back by itself if it can't be saved.
  live unsaved =
    Map.of(Server.study.tick.pending, call => (call.args.topic_id, call.args.is_prepared))
  live ticks = @exam.topics.map(topic => @unsaved.get(topic.id) else @exam.prepared.has(topic.id))

  if @exam.topics.is_empty() {
    <p class="empty">"{@exam.professor} hasn't listed any topics yet."</p>
  } else {
    <div class="with-aside">
      <Checklist exam_id={id} topics={@exam.topics} ticks={@ticks}/>
      <aside class="stack pinned"><ChancePanel ticks={@ticks} format={@exam.format}/></aside>
    </div>
  }
}

view Checklist(exam_id: Text, topics: List<Topic>, ticks: List<Bool>) {
  var search = ""
  var showing = Showing.everything

  live matches = List.filled_by(topics.size, at => {
    wording = topics[at].wording
    text_search.contains("{wording.area} {wording.title}", @search)
      and (@showing is :everything or ticks[at] == (@showing is :prepared))
  })

  <div class="stack">
    <div class="row">
      <input
        type="search"
        class="search"
        aria-label="Find a topic"
        placeholder="Find a topic"
        value={edit @search}
      />
      <div class="segmented end" role="group" aria-label="Show">
        for choice in Showing.all {
          <button aria-pressed={@showing == choice} on.click={@showing = choice}>
            {choice.title}
          </button>
        }
      </div>
    </div>
    <p class="muted hint">
      <Icon name={icons.lock}/>"Tick what you could defend today. Only you can see your ticks."
    </p>
    if not @matches.has(true) { <p class="empty">"No topics match."</p> }
    for area in areas.of(topics) if @matches[area.start..area.end].has(true) key area.start {
      <div class="area">
        if not area.name.is_empty() {
          <h2>
            <span>{area.name}</span>
            <small>
              "{ticks[area.start..area.end].count(it => it)} of {area.end - area.start}"
            </small>
          </h2>
        }
        for at in area.start..area.end if @matches[at] key topics[at].id {
          <TickRow exam_id={exam_id} topic={topics[at]} number={at + 1} is_prepared={ticks[at]}/>
        }
      </div>
    }
  </div>
}

view TickRow(exam_id: Text, topic: Topic, number: Int, is_prepared: Bool) {
  <label class="tick-row">
    <input
      type="checkbox"
      aria-label={topic.wording.title}
      checked={is_prepared}
      on.change={Server.study.tick(exam_id, topic.id, checked)}
    />
    <span class="topic-number">{number}</span>
    <span class="topic-title">{topic.wording.title}</span>
  </label>
}
