// Each of these rules takes minutes if it's only searched as it is written.
import ./drafts

const trio = """
  never a, b, c where a.day == b.day and a.day == c.day
  and (a.teacher == b.teacher and clash(a, b) or a.class.size > c.room.seats)
  """

const block = """
  never a, b, c, d where a.day == b.day and a.day == c.day and a.day == d.day
  and b.period == a.period + 1 and c.period == a.period + 2 and d.period == a.period + 3
  and (a.class.size > b.room.seats or a.class.size > c.room.seats or a.class.size > d.room.seats)
  """

test "an `or` is multiplied out when its alternatives can be ruled out sooner" {
  drafts.expect_ok(each(trio, block))
}

test "it is multiplied out on a draft with a late breach too" {
  expect drafts.lines("rule trio: {trio};", :with_late_fault, 2)[..3] == [
    "trio: more than 2 breaches",
    "trio: broken by L56_0 L69_0 X",
    "trio: broken by L56_1 L69_0 X",
  ]
}
