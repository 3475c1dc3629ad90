// Finds the time of year when someone is usually away, such as every winter.
import ./attendance { Gap, Mark }
import ./calendar { weeks_in_year }

// A shorter spell away is never a long one, however often someone comes.
const shortest_spell = 6

// A season takes this many weeks that they were away in both of two years running.
const least_overlap = 6

// They have to have come this many times between the two spells, or those are one long lapse.
const least_visits_between = 3

// People don't leave and return on the same day each year, so a season gets this many more weeks
// at each end.
const grace_weeks = 2

// Every season ends, so someone who never comes back from one is still missed.
pub const longest_season = 44

// The season comes round every 52 weeks from `start`, which is a position in a list of marks.
pub data Season { start: Int, weeks: Int } where 1 <= weeks <= longest_season

pub fn Season.has(self, at: Int) -> Bool {
  (at % weeks_in_year - @start % weeks_in_year).floor_mod(weeks_in_year) < @weeks
}

// Returns the middle of the season, and the ends that were seen before any grace was added.
pub fn Season.middle(self) -> Int { @start + @weeks / 2 }
pub fn Season.first_away(self) -> Int { @start + grace_weeks }
pub fn Season.last_away(self) -> Int { @start + @weeks - grace_weeks - 1 }

// A season takes two long spells away, a year apart, and they have to have come back from both.
pub fn find(marks: [Mark]) -> Season? {
  // Canceled meetings and unrecorded weeks don't help to make a season.
  claim if result is some(season) { weeks_that_show(marks, season) >= 6 }

  // A lapse isn't a season.
  claim if result is some(season) { follows_visits(marks, season) }

  // A season excuses no more than the weeks that two long spells shared, and two at each end.
  claim if result is some(season) {
    (any spell in attendance.gaps(marks) {
      is_long_spell(marks, spell) and lies_in(season, spell, 0)
    })
      and (any spell in attendance.gaps(marks) {
        is_long_spell(marks, spell) and lies_in(season, spell, 1)
      })
  }

  spells = long_spells(marks)
  shared =
    spells.flat_map(later => spells.filter_map(earlier => shared_weeks(marks, earlier, later)))
  prove every season in shared {
    any spell in spells { lies_in(season, spell, 0) }
  }

  prove every season in shared {
    any spell in spells { lies_in(season, spell, 1) }
  }

  prove every season in shared { follows_visits(marks, season) }
  seasons = shared.filter(season => weeks_away_in_both_years(marks, season) >= least_overlap)
  seasons.filter(season => not is_forgotten(marks, season)).max_by(season => season.weeks)
}

// A season is forgotten once they have come during it, and are still coming a year after they got
// back from it. Time alone isn't enough, since the next winter may just not have been recorded.
fn is_forgotten(marks: [Mark], season: Season) -> Bool {
  since = marks[season.first_away()..]
  length = season.last_away() - season.first_away() + 1
  came_back = since.find(:present) else panic("they came back from both spells")
  since[min(came_back + weeks_in_year, since.size)..].has(:present)
    and since.chunks(weeks_in_year).any(year => year[..min(length, year.size)].has(:present))
}

spec fn was_away(marks: [Mark], at: Int) -> Bool {
  marks.get(at) == :absent or marks.get(at) == :traveling
}

spec fn visits_in(marks: [Mark], from: Int, to: Int) -> Int {
  range_list(from, to).count(at => marks.get(at) == :present)
}

// In the year up to any week of a season, without its grace, they came at least three times.
spec fn follows_visits(marks: [Mark], season: Season) -> Bool {
  every at in season.start + 2..season.start + season.weeks - 2 {
    visits_in(marks, at - 52, at) >= 3
  }
}

// Counts the weeks of a season, without its grace, that they were away in and a year before too.
spec fn weeks_that_show(marks: [Mark], season: Season) -> Int {
  range_list(season.start + 2, season.start + season.weeks - 2)
    .count(at => was_away(marks, at) and was_away(marks, at - 52))
}

spec fn time_away(marks: [Mark], gap: Gap) -> Int {
  range_list(gap.from, gap.to).count(at => was_away(marks, at))
}

// They were away in `spell` for at least six weeks, and at least twice as long as in most of their
// gaps, plus three.
spec fn is_long_spell(marks: [Mark], spell: Gap) -> Bool {
  gaps = attendance.gaps(marks)
  attendance.is_gap(spell, marks)
    and time_away(marks, spell) >= 6
    and gaps.count(gap => 2 * time_away(marks, gap) + 3 <= time_away(marks, spell)) > gaps.size / 2
}

// Without its grace, `season` is inside `spell`, once it's moved back by this many years.
spec fn lies_in(season: Season, spell: Gap, years: Int) -> Bool {
  start = season.start - 52 * years
  spell.from <= start + 2 and start + season.weeks - 2 <= spell.to
}

// A spell is long by the person's own measure, or each gap of a rare visitor would be one. A week
// that wasn't recorded says nothing about where they were.
fn long_spells(marks: [Mark]) -> List<Gap> {
  claim every spell in result {
    attendance.gaps(marks).has(spell) and is_long_spell(marks, spell)
  }

  gaps = attendance.gaps(marks)
  lengths = gaps.map(gap => weeks_away(marks, gap)).sorted()
  typical = lengths.get(lengths.size / 2) else return []

  // More than half of the gaps are no longer than the middle one.
  prove lengths.count(length => length <= typical) > gaps.size / 2
  prove gaps.map(gap => time_away(marks, gap)).count(length => length <= typical) > gaps.size / 2
  prove every spell in gaps {
    if time_away(marks, spell) >= max(6, 2 * typical + 3) { is_long_spell(marks, spell) }
  } by {
    prove gaps.count(gap => 2 * time_away(marks, gap) + 3 <= time_away(marks, spell))
      >= gaps.count(gap => time_away(marks, gap) <= typical)
  }

  gaps.filter(gap => weeks_away(marks, gap) >= max(shortest_spell, 2 * typical + 3))
}

fn weeks_away(marks: [Mark], gap: Gap) -> Size {
  claim result == time_away(marks, gap)

  marks[gap.from..gap.to].count(mark => mark is :absent | :traveling)
}

// Two spells can share weeks in which no meeting was held or recorded, and those show nothing.
fn weeks_away_in_both_years(marks: [Mark], season: Season) -> Int {
  claim result == weeks_that_show(marks, season)

  var count = 0
  for at in season.first_away()..season.last_away() + 1 {
    if marks[at] is :absent | :traveling and marks[at - weeks_in_year] is :absent | :traveling {
      count += 1
    }
  }

  count
}

fn shared_weeks(marks: [Mark], earlier: Gap, later: Gap) -> Season? {
  claim if result is some(season) { lies_in(season, later, 0) and lies_in(season, earlier, 1) }
  claim if result is some(season) { follows_visits(marks, season) }

  if earlier.to > later.from { return none }
  from = max(earlier.from + weeks_in_year, later.from)
  to = min(earlier.to + weeks_in_year, later.to)
  if to - from < least_overlap { return none }
  visits = marks[earlier.to..later.from].count(mark => mark == :present)
  if visits < least_visits_between { return none }

  // The year up to each shared week has all those visits in it.
  prove visits == visits_in(marks, earlier.to, later.from)
  Season { start: from - grace_weeks, weeks: min(to - from + 2 * grace_weeks, longest_season) }
}
