# Notes

## Open questions about the spec
There are none.

## Rules that must always hold
1. `test` and `list` call a rule broken exactly when my timetable breaks it. A lesson that meets two
   alternatives of an `or` counts once.
2. `test` names the earliest lessons that show the breach, with the first binding that gives them.
   A rule's first breach in `list` has that binding, and begins with those lessons.
3. Every line of `list` is a real breach, and none is shown twice. None is missing, unless the rule
   says `more than`, and then all that are missing come after those shown.
4. Two lessons clash only if they are on the same day, in the same period, in a week that has both.
5. Of lessons, `a < b` and `b < a` are never both true, and if `a < b` and `b < c`, then `a < c`.
6. Reordering my timetable's lines never changes which rules are broken.
7. Once `check` accepts my model, testing a valid timetable never fails, however large the numbers
   grow or however deep the defines go.
8. A faulty file gets one message, at the place that the spec picks, and no report.
9. Nothing written after a CR is ever skipped as part of the comment before it.
10. Only the files that I name are read, and none is changed.
11. Exit code 0 or 1 means that the whole report was written.
12. A rule takes at most a few times as long as it would if searched just as written, however many
    `or`s it has and whatever is done to make other rules quick. It only takes more memory in
    proportion to that time, so a rule that is quick and small stays so.

## Other rules that a user would notice
- The order of the names after `never` can still matter for four loosely tied lessons, by a hundred
  times or more. That is allowed. README.md's section on speed says which rules have to be quick.
- There are no options, so an argument such as `--help` is an unknown command or a file's name.
- The parentheses of calls count toward the 100 that may be open.
- A byte-order mark is not skipped: like any other byte outside ASCII, only a comment may hold it.
