// Finds the time of year when someone is usually away, such as every winter.
import ./attendance { Gap, Mark }
import ./calendar { weeks_in_year }

// A season takes this many weeks that they were away in both of two years running.
const least_overlap = 6

// People don't leave and return on the same day each year, so a season gets this many more weeks
// at each end.
const grace_weeks = 2

// Every season ends, so someone who never comes back from one is still missed.
pub const longest_season = 44

// The season comes round every 52 weeks from `start`, which is a position in a list of marks.
pub data Season { start: Int, weeks: Int } where 1 <= weeks <= longest_season

pub fn Season.has(self, at: Int) -> Bool {
  (at % weeks_in_year - @start % weeks_in_year).floor_mod(weeks_in_year) < @weeks
}

// Returns the middle of the season, and the ends that were seen before any grace was added.
pub fn Season.middle(self) -> Int { @start + @weeks / 2 }
pub fn Season.first_away(self) -> Int { @start + grace_weeks }
pub fn Season.last_away(self) -> Int { @start + @weeks - grace_weeks - 1 }

// A season takes two long spells away, a year apart, and they have to have come back from both.
// It's forgotten once they have gone on coming through the whole of it.
pub fn find(marks: [Mark]) -> Season? {
  last_visit = try marks.find_last_where(mark => mark == :present)
  spells = long_spells(marks)
  recent = spells.filter(spell => spell.to + weeks_in_year > last_visit)
  seasons = recent
    .flat_map(later => spells.filter_map(earlier => shared_weeks(earlier, later)))
    .filter(season => weeks_away_in_both_years(marks, season) >= least_overlap)

  seasons.max_by(season => season.weeks)
}

// A spell is long by the person's own measure, or each gap of a rare visitor would be one. A week
// that wasn't recorded says nothing about where they were.
fn long_spells(marks: [Mark]) -> List<Gap> {
  gaps = attendance.gaps(marks)
  lengths = gaps.map(gap => weeks_away(marks, gap)).sorted()
  typical = lengths.get(lengths.size / 2) else return []
  gaps.filter(gap => weeks_away(marks, gap) >= 2 * typical + least_overlap)
}

fn weeks_away(marks: [Mark], gap: Gap) -> Int {
  marks[gap.from..gap.to].count(mark => mark is :absent | :traveling)
}

// Two spells can share weeks in which no meeting was held or recorded, and those show nothing.
fn weeks_away_in_both_years(marks: [Mark], season: Season) -> Int {
  var count = 0
  for at in season.first_away()..=season.last_away() {
    if marks[at] is :absent | :traveling and marks[at - weeks_in_year] is :absent | :traveling {
      count += 1
    }
  }

  count
}

fn shared_weeks(earlier: Gap, later: Gap) -> Season? {
  if earlier.to > later.from { return none }
  from = max(earlier.from + weeks_in_year, later.from)
  to = min(earlier.to + weeks_in_year, later.to)
  if to - from < least_overlap { return none }
  Season { start: from - grace_weeks, weeks: min(to - from + 2 * grace_weeks, longest_season) }
}
