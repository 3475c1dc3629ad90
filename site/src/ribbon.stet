// A person's Sundays as a row of strokes, so that a rhythm and a break in it can be seen at once.
import locale
import ./calendar { Week }
import ./friend { Friend }
import ./ticks { Tick }

pub view Ribbon(friend: Friend, weeks: [Week]) {
  drawn = weeks.map(week => ticks.tick(friend, week))
  present = drawn.count(tick => tick == :present).with_noun("time", "times")

  <div
    class="ribbon"
    role="img"
    aria-label="{friend.name()} came {present} in these {weeks.size} weeks"
  >
    for at, tick in drawn key at {
      <i class="tick tick-{tick.name}" data-tip={tip(tick, weeks[at])}></i>
    }
  </div>
}

fn tip(tick: Tick, week: Week) -> Text? {
  if tick == :blank { none } else { "{locale.date(calendar.sunday(week))}: {tick.label}" }
}

// Names each month under its first Sunday, unless that's too near the end for the name to fit.
pub view Months(weeks: [Week]) {
  <div class="months" aria-hidden="true">
    for at, week in weeks key at {
      day = calendar.sunday(week)
      <span>
        if day.day <= 7 and at + 2 < weeks.size { {locale.month_name(day.month, short: true)} }
      </span>
    }
  </div>
}

pub view Legend() {
  <ul class="legend" aria-label="What the marks mean">
    for tick in Tick.all if tick != :blank {
      <li><i class="tick tick-{tick.name}"></i>{tick.label}</li>
    }
  </ul>
}
