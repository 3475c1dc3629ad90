// A person's Sundays as a row of strokes, so that a rhythm and a break in it can be seen at once.
import locale
import ./calendar { Week }
import ./friend { Friend }
import ./strokes { Stroke }

pub view Ribbon(friend: Friend, weeks: [Week]) {
  drawn = weeks.map(week => strokes.stroke(friend, week))
  present = drawn.count(stroke => stroke == :present).with_noun("time", "times")

  <div
    class="ribbon"
    role="img"
    aria-label="{friend.name()} came {present} in these {weeks.size} weeks"
  >
    for at, stroke in drawn key at {
      <i class="stroke stroke-{stroke.name}" data-tip={tip(stroke, weeks[at])}></i>
    }
  </div>
}

fn tip(stroke: Stroke, week: Week) -> Text? {
  if stroke == :blank { none } else { "{locale.date(calendar.sunday(week))}: {stroke.label}" }
}

// Names each month under its first Sunday, unless that's too near the end for the name to fit.
pub view Months(weeks: [Week]) {
  <div class="months" aria-hidden="true">
    for at, week in weeks key at {
      day = calendar.sunday(week)
      <span>
        if day.day <= 7 and at + 2 < weeks.size { {locale.month_name(day.month, short: true)} }
      </span>
    }
  </div>
}

pub view Legend() {
  <ul class="legend" aria-label="What the marks mean">
    for stroke in Stroke.all if stroke != :blank {
      <li><i class="stroke stroke-{stroke.name}"></i>{stroke.label}</li>
    }
  </ul>
}
