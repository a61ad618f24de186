# Reviews

## 2027-01-07, at b239927
I found no wrong answer and no crash, and two bugs of speed.

Tried on the built program:
- 6,000 random models of eight rules, with defines, `each` and orders of lessons. `test` and `list`,
  at four values of MAX, agreed with a brute-force model written afresh from SPEC.md.
- About 60 faulty or odd files, the edges of MAX, and very long names, rules and chains of defines.
- Links, slow pipes, paths that aren't UTF-8, closed streams, and files that are cut short.
- The time of about 1,700 tied rules on a school of 2,890 lessons.

Both bugs use this draft of 2,520 lessons. It has no double booking, each teacher has one subject,
and each subject has three teachers.

```sh
cd tmp
awk 'BEGIN {
  print "days d0, d1, d2, d3, d4; periods 7;" > "school"
  for (i = 0; i < 12; i++) print "subject s" i ";" > "school"
  for (i = 0; i < 36; i++)
    print "teacher t" i "; class c" i " size 20; room r" i " seats 25;" > "school"
  for (i = 0; i < 70; i++) for (t = 0; t < 36; t++)
    print "L" i "_" t, (i % 2 ? "B" : "A"), "d" int(i / 14), int(i / 2) % 7 + 1,
      "t" t, "c" (t + i) % 36, "r" t, "s" t % 12 > "draft"
}'
```

Add the rule to a copy of `school`, and run `./main test COPY draft`.

### Bug 1: putting a tied rule's lessons in order makes it take minutes
No subject may have four teachers:

```
rule q: never a, b, c, d
  where a.subject == b.subject and b.subject == c.subject and c.subject == d.subject
  and a.teacher != b.teacher and a.teacher != c.teacher and a.teacher != d.teacher
  and b.teacher != c.teacher and b.teacher != d.teacher and c.teacher != d.teacher
  and a < b and b < c and c < d;
```

- **Right:** `q: ok` within seconds. Without its last line the rule takes 0.02 s, and the ticket says
  that a rule that is quick because it's tied by `==` "should stay quick with such a comparison in it".
- **Seen:** `q: ok` after 100 s, in `test` and in `list`. With just `and a < b`, it takes 270 s.

NOTES.md knows of this case, and reads the ticket as allowing it. I don't: the ticket makes no such
exception, and this is an ordinary rule on an ordinary school. The worst time that README.md gives
for it is 40 s.

### Bug 2: a tied rule takes minutes or no time, by the order of the names after `never`
```
rule q: never a, b, c, d where a.day == b.day and b.day == c.day
  and a.teacher == d.teacher and a.subject != d.subject
  and (a < b or a == b) and (b < c or b == c);
```

- **Right:** `q: ok` at once, since no teacher has two subjects. It takes under a second without its
  last line, with `and a <= b and b <= c` in its place, or unchanged but for `never a, d, b, c`.
  NOTES.md says that a tied rule that already reads times stays quick when it puts its lessons in
  order, and offers `a < b or a == b` as a way to write that.
- **Seen:** no answer after 330 s, when I stopped it. The same happens with no order of lessons, if
  the last line is `and a.period != b.period and b.period != c.period`.

I built this rule to find the case. None of 1,200 random tied rules of three or four lessons took over
6 s in `test`.

### For the owner to decide
These follow SPEC.md, or README.md warns of them, but they could hurt a user.
- **Four lessons at one time are slow.** "No four classes at once have over 120 pupils", with `clash`
  between every pair, takes 90 s to pass on 48 classes. README.md's only example of a loose tie is
  the class, and it calls `clash` quick. With a limit of 119, `test` finds a breach at once, but
  `list` with a MAX of 100,000 takes 110 s to find all 5,501.
- **A rule can be slow with far fewer than "many millions of bindings",** if an `each` variable is
  only used with `!=` or inside an `or`. On that school, `list` had no answer after 20 s for
  `each u: teacher, k: class` (4,608 bindings) around a double booking with
  `(a.teacher != u or a.class == k)`.
- **Two lessons at the same time are each `<=` the other, and neither is `<`.** So the ticket's
  `theory_first` passes a lab at the very time of its theory. This is NOTES.md's first question.
- **A timetable that is lost can pass.** An empty one is valid (R15), so every `never` is `ok`, with
  exit code 0. So it is for a file whose lines end in CR alone and whose first line is a comment, and
  for `test /dev/stdin /dev/stdin` on a pipe. No line of the report says how many lessons were read.
- **A byte-order mark is refused.** A timetable that starts with one gets "an ID must have the shape
  of a name" at 1:1, where an editor shows nothing wrong.

## 2027-01-07, a second review, at 138304b
I found no wrong answer and no crash, and two more bugs of speed. The code is as it was above, so
bugs 1 and 2 are still open.

Tried on the built program, where the first review didn't look:
- 50,000 random models, most of them faulty. The error's code, line and column agreed with a checker
  written afresh from SPEC.md, and `list` gave no error on the 14,000 that were accepted.
- Signals while it reads, searches and writes. Non-blocking pipes, a terminal, a limit on file size,
  `..` after a link, and about 35 other odd paths.
- A report of 4.4 GB, and a model of 20,000 rules. The first took 17 GB of memory.
- The speed that the earlier tickets promise: 1,250 random rules `x and (y or z)` on 2,086 or 84,697
  lessons, the slow ones beside their long form, and 500 rules with one slip in them.
- 600 rules, of which the 120 slowest were timed on the builds from before each of the last three
  tickets. One had slowed by more than twice, from 0.35 s to 1 s.

Both bugs use `school` and `draft` from the first review, and are run in the same way.

### Bug 3: `x and (y or z)` takes minutes, where `x and y or x and z` takes no time
```
rule q: never a, b, c where a.day == b.day and a.day == c.day
  and (a.teacher == b.teacher and clash(a, b) or a.class.size > c.room.seats);
```

- **Right:** `q: ok` at once. With its first line's two equations repeated in each alternative, the
  rule takes 0.16 s. The ticket on `or`s (15ffeae) and NOTES.md both say that the two forms are about
  as quick, and README.md says "It matters little where an `or` stands". None of its slow shapes
  fits: there are three lessons and two alternatives, and the shared part ties them all.
- **Seen:** `q: ok` after about 115 s, in `test` and in `list`.

It isn't rare. Of 1,000 random rules of this form on 2,086 lessons, 19 took over 2 s and over eight
times as long as their long form. This one, of four periods running, takes 167 s against 0.06 s:

```
rule q: never a, b, c, d where a.day == b.day and a.day == c.day and a.day == d.day
  and b.period == a.period + 1 and c.period == a.period + 2 and d.period == a.period + 3
  and (a.class.size > b.room.seats or a.class.size > c.room.seats or a.class.size > d.room.seats);
```

### Bug 4: a runaway rule takes minutes to give its first breaches
```
rule q: never a, b, c, d
  where a.period + b.period + c.period + d.period > 24 and a.teacher != b.teacher;
```

- **Right:** `q: broken by L10_0 L10_1 L10_2 L12_0` at once, and from `list` the first 100 at once.
  It has billions of breaches, which begin on the first day of week A. The ticket on `list` (ae8bcd3)
  and NOTES.md both say that a runaway rule gives its first MAX at once. Without
  `and a.teacher != b.teacher`, `list` takes 0.06 s.
- **Seen:** the right line after 340 s in `test`, and `more than 100 breaches` after as long in `list`.

Likewise `a.day < b.day and b.day < c.day and c.day < d.day` takes 0.01 s, but 200 s with
`and a.teacher != d.teacher`, and 49 s with `and a.teacher == d.teacher`.

This is the lesser bug, since README.md warns that a rule without ties can be slow. But it says so of
a rule that isn't broken, or whose breaches are few or late, and NOTES.md makes no exception.
