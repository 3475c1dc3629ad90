import ./attendance { Mark }

// Tests write a person's Sundays as a line of letters: x for present, a dot for absent, c for
// canceled, ? for unrecorded and t for traveling. Spaces are only there to help the reader.
pub fn read_marks(line: Str) -> List<Mark> {
  line.replace(" ", "").bytes.map(letter => match letter {
    'x' => Mark.present
    '.' => Mark.absent
    'c' => Mark.canceled
    '?' => Mark.unrecorded
    't' => Mark.traveling
    else => panic("no mark has this letter")
  })
}
