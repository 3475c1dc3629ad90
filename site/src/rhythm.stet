// Learns how often someone comes, and whether their present absence is unusual for them.
import ./attendance { Mark }
import ./season { Season }

// With fewer visits than this, there's no rhythm to break.
pub const least_visits = 3

// Only this many of the latest gaps are learned from, since habits change.
const gaps_remembered = 24

pub table Pace     | label: Str {
  weekly           | "Nearly every week"
  most_weeks       | "Most weeks"
  every_other_week | "About every other week"
  monthly          | "About once a month"
  now_and_then     | "Now and then"
}

// `last_seen` and `missed` are positions in the list of marks that this was learned from.
pub data Rhythm {
  pace: Pace,
  season: Season?,
  // How many meetings they may let go by between visits, in the ordinary way of things.
  usual_gap: Size,
  last_seen: Size,
  // The absences since they were last seen, apart from those in their season away.
  missed: List<Size>,
}

// An absence is unusual once their turn to come has gone by twice, and one more meeting after that.
pub fn Rhythm.unusual_after(self) -> Int { 2 * (@usual_gap + 1) + 1 }

pub fn Rhythm.is_broken(self) -> Bool { @missed.size >= @unusual_after() }

pub fn is_in_season(season: Season?, at: Int) -> Bool {
  claim result == (season is some(away) and (at - away.start).floor_mod(52) < away.weeks)

  season is some(away) and away.has(at)
}

pub fn learn(marks: [Mark]) -> Rhythm? {
  claim is_rhythm_of(result, marks)

  if marks.count(mark => mark == :present) < least_visits { return none }
  last_seen = try marks.find_last_where(mark => mark == :present)
  away = season.find(marks)
  ordinary = without_outliers(gap_lengths(marks, away))

  Rhythm {
    pace: pace_of(ordinary),
    season: away,
    usual_gap: ordinary.last() else 0,
    last_seen,
    missed: absences(marks, away, last_seen + 1, marks.size),
  }
}

// `found` is what there is to learn from `marks`, apart from the words for how often they come.
pub spec fn is_rhythm_of(found: Rhythm?, marks: [Mark]) -> Bool {
  visits = marks.count(mark => mark == :present)
  rhythm = found else return visits < 3
  visits >= 3
    and marks.get(rhythm.last_seen) == :present
    and (every at in rhythm.last_seen + 1..marks.size { marks[at] != :present })
    and rhythm.season == season.find(marks)
    and are_absences(rhythm.missed, marks, rhythm.season, rhythm.last_seen + 1, marks.size)
    and is_usual_gap(rhythm.usual_gap, gap_lengths(marks, rhythm.season))
}

// `usual` is a fair measure of someone whose gaps were `lengths`.
spec fn is_usual_gap(usual: Int, lengths: [Size]) -> Bool {
  longer = lengths.count(gap => gap > usual)

  // It's one of their own gaps.
  (lengths.is_empty() or lengths.has(usual))
    // One unusually long absence never becomes a habit, since it takes two gaps to make one usual.
    and (lengths.size < 2 or lengths.count(gap => usual < 2 * gap + 3) >= 2)
    // Nobody waits longer to be noticed than they would with just the longest eighth set aside.
    and (lengths.is_empty() or lengths.count(gap => gap >= usual) > lengths.size / 8)
    // Nor is anyone hurried: beyond that eighth, only a lone, unusually long gap is set aside.
    and (longer <= lengths.size / 8 or (longer == 1 and lengths.any(gap => gap >= 2 * usual + 3)))
}

// `found` has every absence in `from..to` that's out of season, once each, and nothing else.
pub spec fn are_absences(found: [Size], marks: [Mark], away: Season?, from: Int, to: Int) -> Bool {
  (every at in found {
    from <= at < to and marks.get(at) == :absent and not is_in_season(away, at)
  })
    and (every i in 1..found.size { found[i - 1] < found[i] })
    and (every at in from..to {
      marks.get(at) != :absent or is_in_season(away, at) or found.has(at)
    })
}

// Only an absence counts, and only out of season. A canceled meeting, an unrecorded week or a week
// of announced travel has another mark.
spec fn meetings_missed(marks: [Mark], away: Season?, from: Int, to: Int) -> Int {
  range_list(from, to).count(at => marks.get(at) == :absent and not is_in_season(away, at))
}

fn absences(marks: [Mark], away: Season?, from: Size, to: Size) -> List<Size> {
  claim are_absences(result, marks, away, from, to)
  claim result.size == meetings_missed(marks, away, from, to)

  var found = List<Size>()
  for at in from..to {
    if marks[at] == :absent and not is_in_season(away, at) { found.push(at) }
  }

  found
}

// Returns how many meetings were missed in each of the latest gaps between visits.
fn gap_lengths(marks: [Mark], away: Season?) -> List<Size> {
  spec all = attendance.gaps(marks)
  claim result.size == min(all.size, 24)
  claim every at, length in result {
    gap = all[all.size - result.size + at]
    length == meetings_missed(marks, away, gap.from, gap.to)
  }

  gaps = attendance.gaps(marks)
  gaps[max(0, gaps.size - gaps_remembered)..].map(
    gap => absences(marks, away, gap.from, gap.to).size
  )
}

// Sorts the gaps and sets the longest eighth aside, so that one illness doesn't become a habit.
// A newcomer has too few for that, so their longest is set aside if it's far beyond the next.
fn without_outliers(lengths: [Size]) -> List<Size> {
  claim is_usual_gap(result.last() else 0, lengths)

  var kept = lengths.sorted()
  spec sorted = kept
  count = kept.size
  if count >= 8 {
    kept.truncate(count - count / 8)
  } else if count >= 2 and kept[count - 1] >= 2 * kept[count - 2] + 3 {
    kept.truncate(count - 1)
  }

  proof if not kept.is_empty() { counts_around(sorted, kept.size - 1) }
  kept
}

// In a sorted list, an item's position says how many can be longer, and how many are as long.
proof fn counts_around(sorted: [Size], at: Int) {
  require 0 <= at < sorted.size
  require every later in 0..sorted.size {
    every earlier in 0..later { sorted[earlier] <= sorted[later] }
  }

  claim sorted.count(gap => gap >= sorted[at]) >= sorted.size - at
  claim sorted.count(gap => gap > sorted[at]) < sorted.size - at
}

fn pace_of(lengths: [Size]) -> Pace {
  pace_for(100 * lengths.size / max(1, lengths.size + lengths.sum()))
}

table pace_for(percent_attended: Int) -> Pace {
  0..=14  => :now_and_then
  15..=35 => :monthly
  36..=59 => :every_other_week
  60..=84 => :most_weeks
  else    => :weekly
}
