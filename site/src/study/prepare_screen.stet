// A student ticks the topics that they can defend, and sees what that does to their chance.
import icons { Icon }
import text_search
import ../../../share/area_odds { Step }
import ../../../share/paper { Topic, Wording }
import ../../../share/percent
import ../../../src/study
import ../headings { Group }
import ./area_panel { AreaChart, AreaPanel }
import ./chance_panel { WholeListPanel }
import ./frame { StudyFrame }
import ./prospects
import ./tick_list { TickList }

table Showing | title: Str {
  everything  | "All"
  to_do       | "To do"
  prepared    | "Prepared"
}

view PrepareScreen(id: Text) at "/exams/{id}/prepare" in StudyFrame {
  live exam = await Server.study.exam(id)

  // A tick counts at once, and goes back by itself if it can't be saved.
  live unsaved =
    Map.of(Server.study.tick.pending, call => (call.args.topic_id, call.args.is_prepared))
  live ticks = TickList(@exam, unsaved: @unsaved)

  live groups = headings.groups(@exam.topics, @exam.format, @exam.areas_in_draw)
  live prospect = prospects.of(@exam, @ticks)
  live outlook = @prospect.outlook(@exam.format)

  if @exam.topics.is_empty() {
    <p class="empty">"{@exam.professor} hasn't listed any topics yet."</p>
  } else {
    <div class="with-aside">
      <Checklist
        exam_id={id}
        topics={@exam.topics}
        groups={@groups}
        ticks={@ticks}
        steps={@outlook?.steps else []}
      />
      <aside class="stack pinned">
        format = @exam.format
        match @prospect {
          :misfits(reason) => <p class="card misfits">
            "{reason} You'll see your chance once {@exam.professor} has mended that."
          </p>
          :too_few_topics => <p class="card">
            "You'll see your chance once the list has at least {format.drawn} topics."
          </p>
          :ready(:whole_list(_)) => <WholeListPanel ticks={@ticks} format={format}/>
          :ready(:by_area(listed, standings)) => {
            if @outlook is some(outlook) {
              <AreaPanel listed={listed} ticks={@ticks} format={format} outlook={outlook}/>
              <AreaChart listed={listed} standings={standings} format={format}/>
            }
          }
        }
      </aside>
    </div>
  }
}

view Checklist(
  exam_id: Text,
  topics: List<Topic>,
  groups: List<Group>,
  ticks: TickList,
  steps: List<Step>,
) {
  var search = ""
  var showing = Showing.everything

  live matches = List.filled_by(topics.size, at => {
    Wording { area, title } = topics[at].wording
    text_search.contains("{area} {title}", @search)
      and (@showing is :everything or ticks.by_topic[at] == (@showing is :prepared))
  })

  <div class="stack">
    <div class="row">
      <input
        type="search"
        class="search"
        aria-label="Find a topic"
        placeholder="Find a topic"
        value={edit @search}
      />
      <div class="segmented end" role="group" aria-label="Show">
        for choice in Showing.all {
          <button aria-pressed={@showing == choice} on.click={@showing = choice}>
            {choice.title}
          </button>
        }
      </div>
    </div>
    <p class="muted hint">
      <Icon name={icons.lock}/>"Tick what you could defend today. Only you can see your ticks."
    </p>
    if not @matches.has(true) { <p class="empty">"No topics match."</p> }
    for at, group in groups
        if group.topic_numbers.any(number => @matches[number - 1])
        key group.topic_numbers[0] {
      numbers = group.topic_numbers
      <div class="area">
        if group.heading is some(heading) {
          <h2>
            <span>{heading}</span>
            <small>"{ticks.among(numbers).size} of {numbers.size}"</small>
          </h2>
        }
        if group.quota is some(quota) {
          <p class="area-facts">
            <span class="quota">{quota}</span>
            if steps.first_where(it => it.at == at) is some(step) {
              <span class="gain">"One more adds " <b>"{percent.figure(step.gain)} points"</b></span>
            }
          </p>
        }
        for number in numbers if @matches[number - 1] key topics[number - 1].id {
          <TickRow
            exam_id={exam_id}
            topic={topics[number - 1]}
            number={number}
            is_prepared={ticks.has(number)}
          />
        }
      </div>
    }
  </div>
}

view TickRow(exam_id: Text, topic: Topic, number: Int, is_prepared: Bool) {
  <label class="tick-row">
    <input
      type="checkbox"
      aria-label={topic.wording.title}
      checked={is_prepared}
      on.change={Server.study.tick(exam_id, topic.id, checked)}
    />
    <span class="topic-number">{number}</span>
    <span class="topic-title">{topic.wording.title}</span>
  </label>
}
