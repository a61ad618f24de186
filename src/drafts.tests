// The school of REVIEWS.md, whose 2,520 lessons are enough for a bad search to take minutes.
import random { Rng }
import ./checker
import ./report
import ./timetable
import ./worlds { pick }

// In a `clean` draft nothing is double booked, every class fits every room, each teacher has one
// subject and one room, and each subject has three teachers. The other has one more lesson, X, in
// the very last period. It double books t0, c5 and r5, and gives t0 a second subject and room.
pub type Draft = clean | with_late_fault

// The lines of `list` with this MAX, or of `test` if there is none.
pub fn lines(declarations: Str, draft: Draft, most: Size? = none) -> List<Text> {
  checked = checker.check("""
    days d0, d1, d2, d3, d4; periods 7;
    subject {List.filled_by(12, n => "s{n}").join(", ")};
    {List.filled_by(36, n => "teacher t{n}; class c{n} size 20; room r{n} seats 25;").join("\n")}
    {declarations}
    """)
  var rows = List.filled_by(2520, n => {
    (i, t) = (n / 36, n % 36)
    time = "{if i % 2 == 0 { "A" } else { "B" }} d{i / 14} {i / 2 % 7 + 1}"
    "L{i}_{t} {time} t{t} c{(t + i) % 36} r{t} s{t % 12}\n"
  })

  if draft is :with_late_fault { rows.push("X B d4 7 t0 c5 r5 s1\n") }
  lessons = timetable.parse(rows.join(""), checked.school)
  if most is some(shown) {
    report.list_breaches(checked, lessons, shown).lines
  } else {
    report.test_rules(checked, lessons).lines
  }
}

// Expects `test` and `list` both to pass the rule on the clean draft.
pub fn expect_ok(rule: Str, defines: Str = "") {
  for most in [Size.of(100), none] {
    expect (rule, lines("{defines} rule q: {rule};", :clean, most)[0]) == (rule, "q: ok")
  }
}

// Ties two lessons, but leaves each with hundreds of partners. It also reads more of them, so that
// few lessons look alike.
pub fn loose_tie(edit rng: Rng, x: Str, y: Str) -> Text {
  tie = pick(edit rng, ["day", "day", "period"])
  other = pick(edit rng, ["teacher", "class", "room"])
  "{x}.{tie} == {y}.{tie} and {x}.{other} != {y}.{other}"
}

// No two lessons of the clean draft meet this, though X and another may.
pub fn fault(edit rng: Rng, x: Str, y: Str) -> Text {
  pick(edit rng, [
    "{x}.teacher == {y}.teacher and clash({x}, {y})",
    "{x}.class == {y}.class and clash({y}, {x})",
    "{x}.teacher == {y}.teacher and {x}.subject != {y}.subject",
    "{x}.room == {y}.room and {x}.teacher != {y}.teacher",
    "{x}.day == {y}.day and {x}.class.size > {y}.room.seats",
  ])
}
