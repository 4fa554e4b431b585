// Where a slider's flags hang.
import ../rules/slider { Cliff }
import ../rules/units { Minutes }

// This many fit above the rail.
const level_count = 3

// One flag, at `minutes`. Any cliffs after its first were too crowded to have their own.
pub data Mark { minutes: Minutes, level: Int, cliffs: List<Cliff> }

// Flags that are close together hang at different levels, so that each can be read and pressed. A
// cliff that has no room at any level shares the flag before it.
pub fn marks_of(cliffs: [Cliff], span: Minutes) -> List<Mark> {
  claim result.flat_map(it => it.cliffs) == cliffs
  claim every at, mark in result {
    0 <= mark.level < level_count and every other in result[..at] {
      other.level != mark.level or (other.minutes - mark.minutes).abs() * 4 >= span
    }
  }

  var marks = List<Mark>()
  for at, cliff in cliffs {
    invariant marks.flat_map(it => it.cliffs) == cliffs[..at]

    free = List
      .filled_by(level_count, level => level)
      .first_where(level => marks.all(it => it.leaves_room(cliff.minutes, level, span)))
    if free is some(level) {
      marks.push(Mark { minutes: cliff.minutes, level, cliffs: [cliff] })
    } else {
      marks[marks.size - 1].cliffs.push(cliff)
    }
  }

  marks
}

// The style sheet keeps a flag narrower than a quarter of its slider.
fn Mark.leaves_room(self, minutes: Minutes, level: Int, span: Minutes) -> Bool {
  @level != level or (minutes - @minutes).abs() * 4 >= span
}
