// A professor's list of topics, to add to, reword and put in order.
import calls
import editing { Draft }
import icons { Icon }
import extra/sortable { Sortable }
import widgets/dialog
import ../../../share/paper { Topic }
import ../../../src/exams
import ../../../src/topics
import ../chance_chart { ChanceChart }
import ../layout { Field }
import ./area_table { AreaTable }
import ./frame { TeachFrame }

view TopicsScreen(id: Text) at "/teach/{id}/topics" in TeachFrame {
  live exam = await Server.exams.one(id)

  <div class="with-aside">
    <div class="stack">
      <h2>{@exam.topics.size.with_noun("topic", "topics")}</h2>
      if @exam.topics.is_empty() {
        <p class="empty">"Write or paste the topics that your students have to prepare."</p>
      } else if @exam.stage is :preparing {
        <TopicEditor exam_id={id} saved={@exam.topics}/>
      } else {
        <FixedTopics listed={@exam.topics}/>
      }
    </div>
    <aside class="stack">
      if @exam.stage is :preparing {
        <AddTopics exam_id={id}/>
      } else {
        <p class="alert">"The exam has started, so the list is fixed."</p>
      }
      if @exam.format.is_by_area() {
        <div class="card stack after-list">
          <h2>"What students are up against"</h2>
          <AreaTable listed={@exam.areas_on_list}/>
        </div>
      } else if @exam.topics.size >= @exam.format.drawn {
        <div class="card stack after-list">
          <h2>"What students are up against"</h2>
          <ChanceChart topic_count={@exam.topics.size} format={@exam.format}/>
        </div>
      } else {
        <p class="alert">
          "The list needs at least {@exam.format.drawn} topics, since that many are drawn."
        </p>
      }
    </aside>
  </div>
}

view FixedTopics(listed: List<Topic>) {
  <ul class="list">
    for at, topic in listed {
      <li class="topic-row">
        <span class="topic-number">{at + 1}</span>
        <span class="topic-title">{topic.wording.title}</span>
        <small class="muted wide-only">{topic.wording.area}</small>
      </li>
    }
  </ul>
}

const example_lines = "Quantum mechanics:\nThe harmonic oscillator\nAddition of angular momenta"

view AddTopics(exam_id: Text) {
  <form
    class="card"
    on.submit={
      await Server.topics.add(exam_id, form)
      form.reset()
    }
  >
    <div>
      <label>
        "New topics"
        <textarea name="lines" class="tall" required placeholder={example_lines}></textarea>
      </label>
    </div>
    <small class="muted">"One to a line. End a line with a colon to start an area."</small>
    <button class="primary">"Add to the list"</button>
  </form>
}

// The list as it will be once the moves that are on their way have been saved.
fn with_moves(saved: [Topic], moves: [(Text, Text?)]) -> List<Topic> {
  var shown = saved.list()
  for (topic_id, next_id) in moves {
    from = shown.find_where(topic => topic.id == topic_id) else continue
    moved = shown.remove(from)
    shown.insert(shown.find_where(topic => topic.id == next_id) else shown.size, moved)
  }

  shown
}

view TopicEditor(exam_id: Text, saved: List<Topic>) {
  live moves = Server.topics.move.pending.map(call => (call.args.topic_id, call.args.next_id))
  live shown = with_moves(saved, @moves)

  <Sortable
    class="topic-editor"
    items={@shown}
    id={topic => topic.id}
    name={topic => topic.wording.title}
    label="Topics"
    on.move={Server.topics.move(exam_id, value.id, value.before)}
  >
    view row(topic) {
      <TopicRow exam_id={exam_id} topic={topic} number={(@shown.find(topic) else 0) + 1}/>
    }
  </Sortable>
}

view TopicRow(exam_id: Text, topic: Topic, number: Int) {
  live title = topic.wording.title
  live decision = calls.deciding_on(topic)
  var is_editing = false

  <div class="topic-row">
    <span class="topic-number">{number}</span>
    <span class="topic-title">{@title}</span>
    <small class="muted wide-only">{topic.wording.area}</small>
    <button class="ghost icon small" aria-label="Edit {@title}" on.click={@is_editing = true}>
      <Icon name={icons.pencil}/>
    </button>
    <button
      class="ghost icon small"
      aria-label="Remove {@title}"
      on.click={
        detail = "Students who have ticked it will lose that tick."
        if await dialog.confirm(
          "Remove “{@title}”?",
          detail,
          accept: "Remove",
          is_destructive: true,
        ) {
          await Server.topics.remove(exam_id, @decision.seen)
        }
      }
    >
      <Icon name={icons.trash}/>
    </button>
  </div>
  if @is_editing {
    <RewordDialog exam_id={exam_id} topic={topic} on.close={@is_editing = false}/>
  }
}

view RewordDialog(exam_id: Text, topic: Topic, on.close) {
  var draft = Draft.of(topic.wording)

  <dialog.Dialog aria-label="Edit a topic" on.close={on.close()}>
    <form
      edits={edit @draft}
      key={topic.id}
      on.submit={
        await Server.topics.reword(exam_id, topic.id, form)
        on.close()
      }
    >
      <h2>"Edit a topic"</h2>
      <Field label="Topic" value={edit @draft.title} required autofocus/>
      <Field label="Area" value={edit @draft.area}/>
      <small class="muted">
        "Students keep their ticks on it. For a different subject, remove this topic and add another."
      </small>
      <footer>
        <button class="primary">"Save"</button>
        <button type="button" on.click={on.close()}>"Cancel"</button>
      </footer>
    </form>
  </dialog.Dialog>
}
