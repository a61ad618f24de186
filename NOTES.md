# Notes

## Open questions about the spec
- How much may a rule slow down, to be sure that no quicker form of it is missed? The ticket wants a
  quick rule to stay quick, and rule 14 says "as quickly". I took a few times as allowed, as rule 10
  does for `or`s: a rule that outlasts its first turn now shares its time with other ways to search
  it. Most take as long as before or less, but some take two or three times as long.

## Rules that must always hold
1. A rule is called broken exactly when my timetable breaks it.
2. The lessons named are the earliest that show the breach, with the first binding that gives them.
3. Two lessons clash only if they are on the same day, in the same period, in a week that has both.
4. Reordering my timetable's lines never changes which rules are broken.
5. Once `check` accepts my model, testing a valid timetable never fails, however large the numbers
   grow or however deep the defines go.
6. A faulty file gets one message, at the place that the spec picks, and no report.
7. Only the files that I name are read, and none is changed.
8. Exit code 0 or 1 means that the whole report was written.
9. A lesson that meets two alternatives of an `or` counts once.
10. However many `or`s a rule has, it takes at most a few times as long as it would if searched just
    as written, and it only takes more memory in proportion to that time.
11. Every line of `list` is a real breach, and none is shown twice. None is missing, unless the rule
    says `more than`, and then all that are missing come after those shown.
12. `list` and `test` call the same rules broken, and a rule's first breach has the binding and
    begins with the lessons that `test` names.
13. Of lessons, `a < b` and `b < a` are never both true, and if `a < b` and `b < c`, then `a < c`.
14. A model that puts no lessons in order gives the same answers, as quickly, as it did before
    lessons could be.
15. Nothing written after a CR is ever skipped as part of the comment before it.
16. A rule that is quick and small stays so, whatever is done to make other rules quick.

## Other rules that a user would notice
- `x and (y or z)` is about as quick as `x and y or x and z`, in every kind of rule and however the
  `or` is spelled, on a clean draft or a broken one, unless there are too many combinations of
  alternatives.
- A `never` that is quick and unbroken stays quick when comparisons of its lessons are added with
  `and`, directly or in a define. One that is broken without them may slow down with them.
- A tied rule that is quick with the names after `never` in one order is about as quick in any
  other, on a clean draft or a broken one.
- `list` takes about as long as `test` on a rule that isn't broken. A tied rule stays quick with
  thousands of breaches, and breaches that aren't shown take no memory.
- A runaway `never` gives its first 100 breaches quickly if they are among its very first lessons.
  So does one that limits the sum of its lessons' periods, or asks for rising days, on a school of a
  few thousand lessons. Two of those lessons may also have to agree or differ in their teacher,
  class, room or subject. Other rules with an untied lesson may be slow, and so may a large MAX.
- Under `at most` and `at least`, an `each` variable that the rule never mentions still gives a
  breach for each of its values.
- There are no options, so an argument such as `--help` is an unknown command or a file's name.
- The parentheses of calls count toward the 100 that may be open.
- A byte-order mark is not skipped: like any other byte outside ASCII, it is only valid in a comment.
