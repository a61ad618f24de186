import random
import ./conditions
import ./drafts { Draft }
import ./sampler { with_sampler }

fn survey_of(rule: Str, wanted: Int = 1, limit: Int = 4_000_000) -> Survey? {
  with_sampler(rule, limit, (checked, take sampler) => {
    form: List<Alternative> = [conditions.conjuncts(checked.rules[0].formula, checked.defines)]
    (try survey([form], wanted, sampler)).first()
  })
}

test "the pair that rules most out comes first, wherever its names are" {
  found = survey_of("""
    never a, b, c, d where a.day == b.day and b.day == c.day and c.class == d.class and clash(c, d)
    """)
    else panic("the limit allows a survey")
  expect found.routes[0][..2].sorted() == [2, 3] and found.routes[0][2..] == [1, 0]
  expect found.by_routes * 1000.0 < found.as_guessed
}

test "the trials stand for all of the lessons and bindings" {
  found = survey_of(
    "each w: week: never a, b where runs(a, w) and a.class == b.class and a.room.seats < b.class.size"
  ) else panic("the limit allows a survey")

  // In each week, each lesson finds the 29 others of its class, and their check takes 3 units.
  truth = F64(2 * 1204 * (work.to_look_up + 29 * 3))
  expect truth / 1.5 < found.by_routes < truth * 1.5
}

test "the lessons after the wanted breaches don't count" {
  rule = "never a, b, c where a.day == b.day and a.day == c.day"
  few = survey_of(rule, wanted: 1) else panic("the limit allows a survey")
  all = survey_of(rule, wanted: 1_000_000_000) else panic("the limit allows a survey")
  expect few.by_routes * 100.0 < all.by_routes
}

test "there is no survey if the limit is too low for one" {
  expect survey_of("never a, b, c where true", limit: 1000) is none
}

const two_subjects = """
  never a, b, c, d where a.day == b.day and b.day == c.day
  and a.teacher == d.teacher and a.subject != d.subject
  """

const apart = "a.period != b.period and b.period != c.period"

test "the lessons that rule most out are chosen first, though their names come last" {
  drafts.expect_ok("{two_subjects} and {each(apart, "(a < b or a == b) and (b < c or b == c)")}")
}

test "they are chosen first on a draft with a late breach too" {
  expect Draft.with_late_fault.run("{two_subjects} and {apart}", max_shown: 2)
    == ["q: more than 2 breaches", "q: broken by L0_0 L0_1 L2_0 X", "q: broken by L0_0 L0_2 L2_0 X"]
}

test "a tied rule ends with the same lines in any order of its names" {
  set_time_limit(120s)
  var rng = random.new(each(0..8))

  // Any tree of ties may join the lessons. The first is the one that rules most out.
  names: List<Text> = ["a", "b", "c", "d"]
  var ties: List<Text> = [drafts.fault(edit rng, "a", "b")]
  for at in 2..4 {
    ties.push(drafts.loose_tie(edit rng, names[rng.below(at)], names[at]))
  }

  rng.shuffle(edit ties)
  (draft, max_shown): (Draft, Size?) = each((:clean, none), (:with_late_fault, 5))
  expected = draft.run("never a, b, c, d where {ties.join(" and ")}", max_shown: max_shown)
  for order in [rng.sample(names, 4), ["d", "c", "b", "a"], ["c", "a", "d", "b"]] {
    rule = "never {order.join(", ")} where {ties.join(" and ")}"
    expect (rule, draft.run(rule, max_shown: max_shown)) == (rule, expected)
  }
}
