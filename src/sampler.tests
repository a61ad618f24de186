import ./drafts { Draft }
import ./model { Model }
import ./work

// Calls `use` with a model whose one rule is `rule`, and a sampler for that. It draws from all of
// the ordinary draft's lessons, even those that look alike.
pub fn with_sampler<T: Owned, E>(
  rule: Str,
  limit: Int,
  use: fn(Model, take Sampler) -> T fails E,
) -> T {
  checked = Draft.ordinary.model_with("rule q: {rule};")
  lessons = Draft.ordinary.lessons_for(checked)
  context = Context(checked, lessons)
  ranks = context.all_ranks()
  use(checked, Sampler(checked.rules[0], context, ranks, limit))
}

test "a sample is about as large as was asked, and doesn't fall in step with the timetable" {
  with_sampler("never a, b where true", work.unlimited, (_, take sampler) => {
    sample = if each(true, false) { sampler.one_in(8) } else { sampler.about(150) }
    expect 120 <= sample.size <= 180

    // Every eighth lesson would give only 5 of the 40 classes.
    expect Set.of(sample.map(rank => rank % 40)).size >= 35
  })
}
