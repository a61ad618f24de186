# Timetable constraint language

This program is for a school's timetabler. You write the school's rules once, in a small typed
language, and then test each draft of the timetable against them. For each broken rule, the program
names the earliest lessons that show the breach, or it lists all of the breaches. SPEC.md has the
whole language, the messages and the exit codes.

## Testing a draft
You need two files. The *model* declares the school's days, periods, teachers, subjects, classes and
rooms, and has its rules. The *timetable* is the draft. Run this from the project's folder, where
`stet build` writes the program to tmp/main:

```sh
stet build
cat > tmp/school <<'END'
days Mon, Tue; periods 4;
teacher ann, bob; subject art; class c size 20; room r seats 25;
rule busy: never a, b where a.teacher == b.teacher and clash(a, b);
rule load: each d: day: at most 2 l where l.day == d and runs(l, A);
rule used: each t: teacher: at least 1 l where l.teacher == t;
END
cat > tmp/draft <<'END'
# ID WEEKS DAY PERIOD TEACHER CLASS ROOM SUBJECT
L1   A     Mon 1      ann     c     r    art
L2   B     Mon 1      ann     c     r    art
L3   AB    Mon 1      ann     c     r    art
END
tmp/main check tmp/school
tmp/main test tmp/school tmp/draft
```
```text
ok: 3 rules
busy: broken by L1 L3
load: ok
used: broken for t=bob by -
2 of 3 rules broken
```

`check` only looks for mistakes in the model. `test` prints a line for each rule, and exits with 0
if none is broken, or with 1 if any is. Here Ann is double booked by L1 and L3, and Bob has no
lessons, which is shown as `-`.

### The timetable
A timetable repeats every two weeks, week A and then week B. Each line is one lesson, and has eight
fields with blanks between them:

| Field | What it is |
|-|-|
| ID | It is the lesson's name in the report, and no other lesson may have it. |
| WEEKS | It is `A`, `B`, or `AB` for a lesson that runs in both weeks. |
| DAY | It is one of the model's days. |
| PERIOD | It is a number from 1 to the model's `periods`. |
| TEACHER, CLASS, ROOM and SUBJECT | Each is a name of that kind from the model. |

In both files, `#` starts a comment, and lines end with LF or CR LF. A comment that goes on after a
CR is refused, so a file whose lines end in CR alone can't be lost in its first comment. A timetable
with no lessons is valid, and it breaks no `never`.

### The rules
Nothing is built in, so even a double booking is only reported if a rule forbids it. A rule names
some lessons, and gives a condition on them after `where`. There are three kinds:
- `never a, b where …` is broken if any different lessons a and b meet the condition. It may name
  from one to four lessons.
- `at most 2 l where …` is broken if more than 2 lessons meet the condition. `test` names the first
  3 of them.
- `at least 1 l where …` is broken if fewer than 1 do. `test` names those that there are.

`each t: teacher:` in front of any of these makes it hold for every teacher t separately. An `each`
can also run through classes, rooms, subjects, days, weeks or periods, or several at once, as in
`each t: teacher, d: day:`. One choice of those values is called a *binding*, and the report gives
it after `for`.

A condition can read a lesson's `.teacher`, `.class`, `.room`, `.subject`, `.day` and `.period`, a
class's `.size` and a room's `.seats`. It can add, subtract and compare, and use `and`, `or` and
`not`. `runs(l, A)` says that l runs in week A, and `clash(a, b)` that two lessons share a day, a
period and a week. A `define` names a condition for other conditions to call, as in
`define fits(l: lesson) = l.class.size <= l.room.seats;`.

### Listing the breaches
`list MODEL TIMETABLE [MAX]` gives each rule's breaches, earliest first, and counts by which to
compare drafts. A rule shows its first 100, or its first MAX, up to 1,000,000. If it has more, its
heading and the last line say `more than`.

```sh
tmp/main list tmp/school tmp/draft
```
```text
busy: 2 breaches
busy: broken by L1 L3
busy: broken by L3 L2
load: ok
used: 1 breaches
used: broken for t=bob by - (1 short)
3 breaches, 2 of 3 rules broken
```

### One lesson before another
`<`, `<=`, `>` and `>=` compare two lessons by when they first take place: `A` and `AB` lessons
before all `B` lessons, then by day, and then by period. Here the lab is on a Monday, but in week B:

```sh
cat > tmp/labs <<'END'
days Mon, Tue; periods 4;
teacher ann; subject theory, lab; class c size 20; room r seats 25;
rule theory_first: never a, b where a.class == b.class
  and a.subject == lab and b.subject == theory and a < b;
END
cat > tmp/term <<'END'
T1 A Tue 4 ann c r theory
X  B Mon 1 ann c r lab
T2 B Mon 2 ann c r theory
END
tmp/main test tmp/labs tmp/term
```
```text
theory_first: broken by X T2
1 of 1 rules broken
```

If two lessons first take place at the same time, neither is `<` the other and each is `<=` the
other, whichever is written first. So write `a <= b` to forbid a lab at the theory's own time too.

## Speed
### Writing a quick rule
**Tie every lesson of a rule to another with `==` or `clash`, and join the ties with `and`.** Tied
lessons are looked up, so a double booking among a million lessons is found in about two seconds.
A tie may be in a define, and `==` between a lesson and an `each` variable is a tie too. The fewer
partners it leaves, the better. A teacher and a time are a close tie, and a day is a loose one.

How you then spell the rule matters little:
- `x and (y or z)` is about as quick as `x and y or x and z`. That holds in every kind of rule and
  however the `or` is spelled, on a clean draft or a broken one, unless there are too many
  combinations of alternatives.
- A `never` that is quick and unbroken stays quick when you add comparisons of its lessons with
  `and`, directly or in a define. `theory_first` takes about a second on a million lessons. A rule
  that is broken without the comparisons may slow down with them.
- A tied rule is usually about as quick in any order of the names after `never`, on a clean draft or
  a broken one. But the order can still matter for four loosely tied lessons, as is shown below.

`list` takes about as long as `test` on a rule that isn't broken. A tied rule stays quick with
thousands of breaches, and those that aren't shown take no memory. On 84,000 lessons, the 84,000
breaches of a three-way double booking take a second.

A *runaway* `never` is one that a vast number of sets break. It gives its first 100 breaches quickly
if they are among its very first lessons: `never a, b, c, d where true` gives them at once, and its
first million in under three seconds. On a school of a few thousand lessons, so does one that limits
the sum of its lessons' periods or asks for rising days, even if two of them must also agree or
differ in their teacher, class, room or subject. On 2,520 lessons, `a.period + b.period + c.period +
d.period > 24 and a.teacher != b.teacher` gives its first 100 in about a second or less.

### Rules that can be slow
A rule that isn't broken has to try every binding, and every combination of lessons that its ties
leave. So these shapes can be slow, and so can their search up to a first breach:
- An alternative has a lesson with no tie, either of its own or in the part that it shares. An order
  is no tie, and neither is `a <= b and b <= a`. Even the sum of periods above is slow on 100,000
  lessons.
- It takes over 1,000 alternatives to bring the ties out, or fewer on a long timetable: 700 for
  2,800 lessons, and at least 64. `or`s side by side multiply, so seven of three alternatives are
  too many.
- The ties are inside a comparison of two bools, as in `(x or y) == z`.
- There are many bindings that no `==` narrows, or many millions of any kind. A double booking among
  2,520 lessons takes over a minute under 46,656 bindings that it only uses with `!=`.
- Four lessons are only loosely tied, as by `clash` alone, or by their class or their day, and no
  two of them already rule most out. With `clash`, a limit on the sum of four class sizes takes one
  to three minutes on 48 classes.
- A `never` is only unbroken because of its comparisons of lessons. It may be quick without them,
  while it reads no times and most lessons look alike. But `a < b` reads the times, as `.day` and
  `.period` do.
- Its defines would make a rule some 32 times as long, or a million terms, if they were written out.

If four loosely tied lessons are slow, try their names in another order. On the 2,520 lessons of the
clean draft in src/drafts.tests, this rule takes 0.2 seconds, but 28 with `never b, a, c, d`:

```text
never a, b, c, d where c.subject == b.subject and c.day == a.day and d.room == c.room
  and runs(a, B) and a.class != c.class and a.period + b.period + c.period + d.period > 26
```

`list` goes on until it has one breach more than MAX. So these can be slow in `list`, though `test`
is quick:
- A rule of one of the shapes above has an early breach, but no more than MAX in all, or its others
  come late. Ruling out more is as slow as on a clean draft.
- A runaway `never` tells its four lessons apart, and MAX is very large. `where a.teacher !=
  b.teacher` takes about 25 seconds for a million breaches. The sum of periods above slows much
  sooner: it takes 4 seconds for 1,000 breaches, and 20 or more for 10,000.
- A `never` has a great many bindings that yield the same sets over again, as with
  `each t: teacher, k: class` and `l.teacher != t and l.class != k and l.day > Mon`. Every binding
  goes through up to MAX sets, unless there is no earlier set left that isn't a breach.

## What's proved
Stet's prover checks these for every input. Labels such as R9 and P1 refer to SPEC.md.

**A rule is called `ok` exactly when nothing breaks it.** Otherwise `test` finds the earliest set of
lessons that shows a breach, and the first values of the `each` variables that give that set (R9,
R11 to R13). Its last line counts just the broken rules.

**The breaches that are found for `list` are real, and none is found twice.** They come earliest
first. A breach of a `never` has the first `each` values that give it, and one of an `at most` has
all of its matching lessons (R16, R17). None is missing, unless there are more than MAX, and then all
that are missing come after those found. `list` and `test` call the same rules broken, and a rule's
first breach begins with the lessons that `test` finds.

Both hold for models, timetables and integers of any size, whichever shortcuts the search takes. So
a lesson that meets two alternatives of an `or` counts once.

These are proved too:
- Two lessons clash exactly when they share a day, a period and a week (P1).
- One lesson is earlier than another exactly when its first week, day and period come first (R19).
  Two lessons are never each earlier than the other, and if a is earlier than b, and b than c, then
  a is earlier than c (P8).
- Lessons are sorted in that order, ties keep the order that they were read in, and sorting loses
  or repeats none (R10).
- Of two sets of lessons, the earlier is the one without the latest lesson that they don't share
  (P2). Of the breaches that are compared, the earliest is chosen, and a tie goes to the first
  `each` values (P4).
- `at most N` is broken exactly when more than N lessons match, and the first N + 1 show it (P3).
  `at least N` is broken exactly when fewer than N match, and all of them show it.
- A model is never accepted if a define calls itself, directly or through others. Which define is
  blamed, and that no other model is refused for this, are only tested.
- In a model, nothing but blanks is skipped after a comment's CR, on its line. The refusal and its
  place, that other comments are accepted, and the same rule for a timetable, are only tested.
- Once the report has been written, the exit code is 0 if no rule is broken, and otherwise 1. If
  writing it fails, the code is neither.
- When the arguments or a file are refused, no report is printed, and the exit code is 2 to 5. Which
  of those it is, is only tested.

The proofs stop in three places, and what lies beyond is only tested:
- **Reading the files.** They start from the rules and lessons as the program understood them, and
  not from the text. So it isn't proved that every line is read, or that a name or an operator is
  read as you meant it, such as `<`, `<=`, `>` and `>=` the right way round.
- **Printing the breaches.** They say which of `test`'s lines read `ok`, and what its last line
  says. They don't cover the IDs and names in its other lines, or joining the lines into one text.
  Nor do they cover any of `list`'s text: its `ok`s, headings and breaches, the cut at MAX, `over`,
  `short` and the last line.
- **Finishing.** They don't rule out a crash, or running out of memory, or say how long a run takes.

The main claims are on `find_breaches`, `find_witness`, `test_rules` and `list_breaches`, and
src/meaning.stet says what they take a rule to mean. The proofs assume the claims of Stet's own
libraries, such as its sort, its heap, its sorted map and its big integers.

## What's only tested
- From the two files' text to the report's lines, the program agrees with a simple model that lists
  every binding and every proof set (P5). The random inputs have up to 300 lessons for a rule of one
  variable, and 70, 24 and 13 for two, three and four. Others have up to five `each` variables, too
  many alternatives to plan, `or`s that are worth multiplying out, defines too large to copy in,
  integers of about 100 bits, or orders of lessons that often share a time. `list` is compared on
  them too, with a small MAX, the largest, and one at or just under a rule's count.
- Reordering a timetable's lines doesn't change which rules are broken (P6).
- A model that is accepted can be tested without an error (P7). This is tried on random models with
  one token changed, on integers of over 300 bits, and on the deepest defines that the limits allow.
- A faulty file gets the right error, line and column (R1 to R8, R14 and the limits). Random faulty
  files are compared with a simple checker, which interprets the spec's grammar and lists every
  error of the later phases before it picks one. There are chosen examples too.
- The arguments, MAX, the messages and each exit code are tried by examples, which include a full
  disk and a closed pipe.
- A define doesn't slow a rule: random rules give the search the same conditions as they do with
  their defines written out.
- Chosen and random rules on 3,000 lessons have to end in time. So do random rules with an `or` in
  any place, on 1,204 lessons, and rules that are quick as written with up to 1,000 `or`s.
  `list` has to end on runaway rules, and on random tied rules with thousands of breaches. Memory is
  only measured by hand.
- On 2,520 lessons, random rules have to end in time with an `or` and multiplied out, with
  comparisons of lessons added, and with their names in other orders. So do runaway rules on periods
  or days. How the times of those forms compare is only measured by hand.
- The built program is run on 100,000 lessons, on a million breaches, and on very long and deep
  expressions (test/run.sh).

## What's checked as it runs
- The program can only read what its arguments name, and can't change any file (package.stet).
- Each proof set is in strictly descending order, which P2 relies on.
- Every index is in range, a `never` has one to four variables, and any other rule has one.

## The code
`stet test --scripts` runs the tests, and `stet prove` proves the claims. `stet doc FILE --code`
prints a file without its proofs.

### How a rule is searched
Each alternative of a rule gets a plan, which chooses its lessons one at a time and looks each up by
its ties. The search tries the earliest lessons first, and skips those that look alike to the rule.
`test` and `list` make the same search. It may meet a set of four lessons in up to 24 orders.

A rule that isn't over at once is also searched in other forms, in turns, until one of them ends:
- **It is multiplied out,** so that the ties inside its `or`s can be looked up.
- **Its lessons are chosen in another order,** which is found by trying each order on a sample.
- **Its comparisons of lessons are left out.** If nothing breaks that looser rule, the rule is `ok`.
- **It is searched with foresight,** which remembers how early the lessons that are left could be
  found, by the little that they depend on. That only helps while the conditions read little.

The turns cost time too. A rule takes up to a few times as long as it would just as written, and may
take five or ten times as long as its quickest form would alone. The top of src/turns.stet gives the
order of the turns, and each one's share of the work.

### Where things are
| Job | In src/ |
|-|-|
| Arguments, files and exit codes | main |
| A model's five phases | checker, which calls parser (with lexer and syntax), names and typing |
| What was read | model (with inputs and lesson_uses), school, timetable, lesson, problem and context |
| Evaluating an expression | machine, exact and answers |
| Planning a rule | job (a part of search), bindings, conditions, copy_budget, plan, lookup and lookalikes |
| Following the plans | search and witness |
| Keeping its first breaches, and adding those that were skipped | shortlist and breaches |
| Giving a slow rule's other forms their turns | turns (a part of search) and work |
| Those forms | rivals and foresight (parts of search), splitting and loosening |
| Guessing their work | sampler, estimate and survey (a part of plan) |
| The report's lines | report |
| What the claims take a rule to mean, and their lemmas | meaning and proofs/ |

A module's tests are beside it, with those of the speed that it brings. These are the rest:

| Tests | In src/, ending in .tests |
|-|-|
| Examples of reports, from the real main | test_command, list_command and lesson_order |
| The speed of rules with `or`s, and random ones | alternatives and spellings |
| The drafts that the tests of speed run on | drafts |
| The simple model and its random inputs | plain and worlds |
| The simple checker and its faulty files | plain_reader, plain_checker, plain_timetable, faults and marks |
