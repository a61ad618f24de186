# Notes

## Open questions about the spec
- A failure is one line, and FILE is the path as given. A path with a line break in it can't be
  both. The path is printed byte for byte, so that failure takes two lines.
- The spec gives no exit code for a report that can't be written. A closed pipe ends the program
  quietly with 141. Any other lost output gives `standard output: cannot write` and 101. So neither
  passes for a verdict.
- The spec sets no limit on running time. How quick must a rule be whose lessons are tied only
  inside an `or`? `each w: week: never a, b, c, d where runs(a, w) and (one teacher's run or one
  room's run)` takes minutes or more on 2,800 lessons. README.md lists the slow shapes. The search
  could multiply such a rule out itself, at a cost in memory for rules that are quick today.

## Rules that must always hold
1. A rule is called broken exactly when my timetable breaks it.
2. The lessons named are the earliest that show the breach, with the first binding that gives them.
3. Two lessons clash only if they are on the same day, in the same period, in a week that has both.
4. Reordering my timetable's lines never changes which rules are broken.
5. Once `check` accepts my model, testing a valid timetable never fails, however large the numbers
   grow or however deep the defines go.
6. A faulty file gets one message, at the place that the spec picks, and no report.
7. Only the files that I name are read, and none is changed.
8. Exit code 0 or 1 means that the whole report was written.

## Other rules that a user would notice
- There are no options, so an argument such as `--help` is an unknown command or a file's name.
- The parentheses of calls count toward the 100 that may be open.
- A byte-order mark is not skipped: like any other byte outside ASCII, it is only valid in a comment.
