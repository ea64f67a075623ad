// The badges that say how far an exam or a student has got, and that flag a namesake.
import locale
import tab
import time
import ../../share/progress { Progress, Stage }

pub view StageBadge(stage: Stage, day: time.Date) {
  var today = locale.local_date(Clock.now())

  // A timer for midnight would be wrong once the device had slept, or its clock had been changed.
  task follow_date {
    run while tab.visible

    loop {
      @today = locale.local_date(Clock.now())
      await sleep(30s)
    }
  }

  match stage {
    :preparing => <span class="badge">{countdown(day, @today else day)}</span>
    :examining => <span class="badge warning">"Under way"</span>
    :marks_released => <span class="badge success">"Marks released"</span>
  }
}

fn countdown(day: time.Date, today: time.Date) -> Text {
  match day.day_number() - today.day_number() {
    0 => "Today"
    1 => "Tomorrow"
    days if days > 1 => "In {days} days"
    else => "Not started"
  }
}

pub view NamesakeBadge() {
  <span class="badge danger namesake">"Same name as another student"</span>
}

pub view ProgressBadge(progress: Progress) {
  match progress {
    :waiting => <span class="badge">"Waiting"</span>
    :called => <span class="badge warning">"Called in"</span>
    :drawn => <span class="badge primary">"Choosing"</span>
    :chosen => <span class="badge primary">"Answering"</span>
    :marked => <span class="badge success">"Marked"</span>
    :absent => <span class="badge danger">"Absent"</span>
  }
}
