// Lists the readings that the teacher has assigned. Only her choices are stored, and the footnotes
// are counted when she asks, so a change of plan can't leave them out of date.

import ./index { PassageNumber }
import ./passage { Passage }
import ./plan { Lesson, Plan }

// The lesson that a passage is assigned to, and how many footnotes it's allowed there.
pub data Assignment { lesson: Lesson, max_footnotes: u32 }

pub type Assignments = Map<PassageNumber, Assignment>

// An assigned passage, and how it stands with the lessons as they are now.
pub data AssignedReading {
  passage: PassageNumber,
  lesson: Lesson,
  max_footnotes: u32,
  footnote_count: Size,
  is_within_allowance: Bool,
}

// Returns the readings by lesson, and then by passage number.
pub fn assigned_readings(
  assignments: Assignments,
  passages: [Passage],
  plan: Plan,
) -> List<AssignedReading> {
  proved require every number, _ in assignments { number < passages.size }

  var readings = List<AssignedReading>()
  for passage, assignment in assignments {
    footnote_count = passages[passage].count_footnotes(plan, assignment.lesson)
    readings.push(AssignedReading {
      passage,
      lesson: assignment.lesson,
      max_footnotes: assignment.max_footnotes,
      footnote_count,
      is_within_allowance: footnote_count <= assignment.max_footnotes,
    })
  }

  readings.sort_by(reading => (reading.lesson, reading.passage))
  readings
}
