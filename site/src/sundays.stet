// A quarter's Sundays, with how many came to each. It's also the way to turn to one of them.
import locale
import ./book { Sheet }
import ./calendar { Week }
import ./state

const weeks_shown = 13

table Kind   | label: Str {
  finished   | "finished"
  started    | "unfinished"
  canceled   | "canceled"
  unrecorded | "not recorded"
}

fn kind_of(sheet: Sheet) -> Kind {
  match sheet.status {
    :finished => :finished
    :canceled => :canceled
    :open => if sheet.present.is_empty() { :unrecorded } else { :started }
  }
}

fn head_count(sheet: Sheet) -> Int {
  if sheet.status == :canceled { 0 } else { sheet.present.size }
}

pub view Sundays(chosen: Week, on.choose: Week) {
  // Quarters count back from this week, so the strip holds still while its Sundays are turned to.
  last = state.this_week - (state.this_week - chosen) / weeks_shown * weeks_shown
  weeks = calendar.weeks_ending(last, weeks_shown)
  most = max(1, weeks.map(week => head_count(state.book.sheet(week))).max() else 0)

  <div class="sundays" role="group" aria-label="Sundays">
    for week in weeks {
      sheet = state.book.sheet(week)
      (kind, count, day) = (kind_of(sheet), head_count(sheet), calendar.sunday(week))
      summary = if count > 0 { "{count} present, {kind.label}" } else { "{kind.label}" }

      <button
        class="plain sunday sunday-{kind.name}"
        aria-pressed={week == chosen}
        aria-label="{locale.date(day)}: {summary}"
        data-tip={summary}
        on.click={on.choose(week)}
      >
        <span class="column">
          if count > 0 {
            <b>"{count}"</b>
            <i style.height="{70 * count / most}%"></i>
          } else {
            <i></i>
          }
        </span>
        <small><span>{locale.month_name(day.month, short: true)}</span>" {day.day}"</small>
      </button>
    }
  </div>
}
