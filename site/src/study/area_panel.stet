// A student's chance in an exam by area, and where one more topic would add the most.
import ../../../share/area_odds { Outlook, Standing }
import ../../../share/areas { Area }
import ../../../share/paper { Format }
import ../../../share/percent
import ../chance_chart { CurveChart }
import ./chance_panel { ChanceCard, cannot_miss }
import ./tick_list { TickList }

pub view AreaPanel(listed: List<Area>, ticks: TickList, format: Format, outlook: Outlook) {
  <ChanceCard ticks={ticks} format={format} chance={outlook.chance}>
    <p class="one-more">
      match outlook.advice {
        :cannot_miss => "{cannot_miss}"
        :further(
          count
        ) => "One more adds nothing yet. It takes {count} more topics to have a chance."
        :study(step) => {
          "One more in " <b>{areas.label(listed[step.at].name)}</b>
          " adds "
          <b>"{percent.figure(step.gain)} points"</b>
          ", to make it {percent.text(step.next)}."
        }
      }
    </p>
  </ChanceCard>
}

pub view AreaChart(listed: List<Area>, standings: List<Standing>, format: Format) {
  var picked: Text? = none
  live at = listed.find_where(area => area.name == @picked) else 0
  live curve = area_odds.curve(standings, @at, format.answered)

  <div class="card stack after-list">
    <div class="row">
      <h2>"What it would take"</h2>
      <select
        class="end area-picker"
        aria-label="Area to chart"
        value={@at}
        on.change={@picked = listed[value].name}
      >
        for place, area in listed { <option value={place}>{areas.label(area.name)}</option> }
      </select>
    </div>
    <CurveChart curve={@curve} prepared={standings[@at].prepared} key={@at}>
      <small class="muted">"Your ticks in the other areas stay as they are."</small>
    </CurveChart>
  </div>
}
