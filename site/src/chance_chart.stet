// How the chance grows with the number of prepared topics.
import ../../share/odds { Chance }
import ../../share/paper { Format }
import ../../share/percent

table Milestone | title: Str | percent: Int {
  even          | "50%"      | 50
  likely        | "90%"      | 90
  safe          | "99%"      | 99
  certain       | "Certain"  | 100
}

// `prepared` is where a student stands, and is none for a professor. The list has to be at least as
// long as the draw.
pub view ChanceChart(topic_count: Size, format: Format, prepared: Size? = none) {
  live curve = odds.curve(topic_count, format)

  <CurveChart curve={@curve} prepared={prepared}>
    <dl class="milestones">
      for milestone in Milestone.all {
        needed = odds.milestone(@curve, milestone.percent) else continue
        <div class.reached={needed <= (prepared else -1)}>
          <dt>{milestone.title}</dt>
          <dd>{needed.with_noun("topic", "topics")}</dd>
        </div>
      }
    </dl>
  </CurveChart>
}

// `curve` has the chance with no topics prepared, with one, and so on. `children` goes below it.
pub view CurveChart(curve: List<Chance>, prepared: Size?, children: view()) {
  live topic_count = curve.size - 1

  var moved_to: Int? = none
  live supposed = min(@moved_to else prepared else @topic_count / 2, @topic_count)

  // The slider goes back to where the student stands whenever they tick something.
  task follow_ticks {
    restart on prepared

    @moved_to = none
  }

  <div class="chart">
    <Bars curve={curve} prepared={prepared else -1} supposed={@supposed}/>
    <input
      type="range"
      aria-label="Suppose this many were prepared"
      min="0"
      max={@topic_count}
      value={@supposed}
      on.input={@moved_to = value}
    />
    <p class="supposed">
      "With {@supposed} of {@topic_count} prepared: " <b>{percent.text(curve[@supposed])}</b>
    </p>
    children()
  </div>
}

// Each bar has one unit of the width, and its height is its chance in percent.
view Bars(curve: List<Chance>, prepared: Int, supposed: Int) {
  <div class="bars">
    <div class="scale" aria-hidden="true">
      <span>"100%"</span><span>"50%"</span><span>"0%"</span>
    </div>
    <svg
      viewBox="0 0 {curve.size} 100"
      preserveAspectRatio="none"
      role="img"
      aria-label="The chance for each number of prepared topics, from 0 to {curve.size - 1}"
    >
      for level in [0, 50, 100] { <line x1="0" x2={curve.size} y1={level} y2={level}/> }
      for count, chance in curve key count {
        height = 100.0 * chance.to_float()
        <rect
          class.reached={count <= prepared}
          class.supposed={count == supposed}
          x={F64(count) + 0.1}
          y={(100.0 - height).to_fixed(1)}
          width="0.8"
          height={height.to_fixed(1)}
        />
      }
    </svg>
  </div>
}
