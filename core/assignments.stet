// Lists the readings that the teacher has assigned. Only her choices are stored, and the footnotes
// are counted when she asks, so a change of plan can't leave them out of date.

import ./index { PassageNumber }
import ./passage { Passage }
import ./plan { Lesson, Plan }

// The lesson that a passage is assigned to, and how many footnotes it's allowed there.
pub data Assignment { lesson: Lesson, max_footnotes: u32 }

pub type Assignments = Map<PassageNumber, Assignment>

// An assigned passage, and how it stands with the lessons as they are now.
pub data AssignedReading {
  passage: PassageNumber,
  lesson: Lesson,
  max_footnotes: u32,
  footnote_count: Size,
  is_within_allowance: Bool,
}

// Says whether a reading is an assignment as it was made, with the footnotes that it needs now.
pub spec fn is_current(
  reading: AssignedReading,
  assignments: Assignments,
  passages: [Passage],
  plan: Plan,
) -> Bool {
  reading.passage < passages.size
    and assignments.get(reading.passage)
      == Assignment { lesson: reading.lesson, max_footnotes: reading.max_footnotes }
    and reading.footnote_count == passages[reading.passage].count_footnotes(plan, reading.lesson)
    and reading.is_within_allowance == (reading.footnote_count <= reading.max_footnotes)
}

// **Rule 13.** The list has every assignment once, in order, and is never out of date.
pub spec fn are_assigned(
  readings: [AssignedReading],
  assignments: Assignments,
  passages: [Passage],
  plan: Plan,
) -> Bool {
  (every reading in readings { is_current(reading, assignments, passages, plan) })
    and (every number, _ in assignments {
      any reading in readings { reading.passage == number }
    })
    and every i in 0..readings.size {
      every j in 0..i {
        (readings[j].lesson, readings[j].passage) < (readings[i].lesson, readings[i].passage)
      }
    }
}

// Returns the readings by lesson, and then by passage number.
pub fn assigned_readings(
  assignments: Assignments,
  passages: [Passage],
  plan: Plan,
) -> List<AssignedReading> {
  proved require every number, _ in assignments { number < passages.size }

  claim are_assigned(result, assignments, passages, plan)

  var readings = List<AssignedReading>()
  for passage, assignment in assignments {
    footnote_count = passages[passage].count_footnotes(plan, assignment.lesson)
    readings.push(AssignedReading {
      passage,
      lesson: assignment.lesson,
      max_footnotes: assignment.max_footnotes,
      footnote_count,
      is_within_allowance: footnote_count <= assignment.max_footnotes,
    })
  }

  readings.sort_by(reading => (reading.lesson, reading.passage))
  readings
}
