// What has to be true of the saved rows, whoever saved them. `State.invariants` applies these after
// each change, and to every row when a new release starts, with an empty `before`.
import ./state { State }
import ./topic_list

// A draw has different numbers, and this is why they're different topics.
pub inline fn different_topics(before: State, after: State) -> Bool {
  after.exams.all_new_values(
    before.exams,
    exam => exam.topics,
    topics => topic_list.is_valid(topics),
  )
}
