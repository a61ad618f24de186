// A lesson, and when it takes place (R9, R10, R19).
import ./syntax { Period, Week }

pub type Weeks = only(Week) | both

// A day, teacher, class, room or subject is its index among the model's names of that kind.
pub data Lesson {
  id: Text,
  weeks: Weeks,
  day: Size,
  period: Period,
  teacher: Size,
  class: Size,
  room: Size,
  subject: Size,
}

spec fn holds(week: Week, lesson: Lesson) -> Bool {
  lesson.weeks == :both or lesson.weeks == :only(week)
}

pub fn runs(lesson: Lesson, week: Week) -> Bool {
  claim result == holds(week, lesson)

  match lesson.weeks {
    :only(own) => own == week
    :both => true
  }
}

// P1
pub fn clash(first: Lesson, second: Lesson) -> Bool {
  claim result
    == (first.day == second.day
      and first.period == second.period
      and any week in Week.all { holds(week, first) and holds(week, second) })

  // The harm: a lesson of week A alone is never blamed for one of week B alone.
  claim if first.weeks == :only(:a) and second.weeks == :only(:b) { not result }

  share_a_week = first.weeks is :both or second.weeks is :both or first.weeks == second.weeks
  first.day == second.day and first.period == second.period and share_a_week
}

// When a lesson first occurs in the fortnight.
spec fn first_time(lesson: Lesson) -> (Int, Int, Int) {
  (if lesson.weeks == :only(:b) { 2 } else { 1 }, lesson.day, lesson.period)
}

// R19. Ranks would be quicker to compare, but they settle a tie by the order of the file's lines,
// which must never decide whether a rule is broken (P6).
pub fn is_earlier(first: Lesson, second: Lesson) -> Bool {
  claim result == (first_time(first) < first_time(second))

  // The harm: a lesson of week B alone is never put before one that takes place in week A.
  claim if holds(:a, second) and not holds(:a, first) { not result }

  sort_key(first) < sort_key(second)
}

// P8
claim every a: Lesson, b: Lesson { not (is_earlier(a, b) and is_earlier(b, a)) }

claim every a: Lesson, b: Lesson, c: Lesson {
  if is_earlier(a, b) and is_earlier(b, c) { is_earlier(a, c) }
}

fn sort_key(lesson: Lesson) -> (Bool, Size, Period) {
  (not runs(lesson, :a), lesson.day, lesson.period)
}

// R10: takes lessons in file order, which settles ties.
pub fn in_lesson_order(take lessons: List<Lesson>) -> List<Lesson> {
  claim every j in 0..result.size {
    every i in 0..j {
      first_time(result[i]) < first_time(result[j])
        or (first_time(result[i]) == first_time(result[j])
          and appears_before(old lessons, result[i], result[j]))
    }
  }

  // The harm: no lesson is lost, changed or counted twice, not even one of both weeks.
  claim is_permutation(result, old lessons)

  lessons.sort_by(sort_key)
  lessons
}
