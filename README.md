# Timetable constraint language

Write a school's constraints once, in a small typed language, and test draft timetables against
them. For each broken rule, the program names the earliest set of lessons that shows the breach, or
lists all of its breaches.
SPEC.md has the language, the messages and the exit codes.

## Running it
`stet build` writes the program to tmp/main. Then:

```sh
cat > tmp/school <<'END'
days Mon, Tue; periods 4;
teacher ann, bob; subject art; class c size 20; room r seats 25;
rule busy: never a, b where a.teacher == b.teacher and clash(a, b);
rule used: each t: teacher: at least 1 l where l.teacher == t;
rule fit: never l where l.class.size > l.room.seats;
END
cat > tmp/draft <<'END'
L1 A  Mon 1 ann c r art
L2 B  Mon 1 ann c r art
L3 AB Mon 1 ann c r art
END
tmp/main check tmp/school
tmp/main test tmp/school tmp/draft
```
```text
ok: 3 rules
busy: broken by L1 L3
used: broken for t=bob by -
fit: ok
2 of 3 rules broken
```

`list MODEL TIMETABLE [MAX]` gives each rule's breaches, earliest first, and counts by which to
compare drafts. A rule shows its first 100, or its first MAX, up to 1,000,000. If it has more, its
heading and the last line say `more than`.

```sh
tmp/main list tmp/school tmp/draft
```
```text
busy: 2 breaches
busy: broken by L1 L3
busy: broken by L3 L2
used: 1 breaches
used: broken for t=bob by - (1 short)
fit: ok
3 breaches, 2 of 3 rules broken
```

Lines end with LF or CR LF. A comment that goes on after a CR is refused, so a file whose lines end
in CR alone can't be lost in its first comment.

## One lesson before another
`<`, `<=`, `>` and `>=` compare two lessons by when they first take place: `A` and `AB` lessons
before all `B` lessons, then by day, and then by period. Here the lab is on a Monday, but in week B:

```sh
cat > tmp/labs <<'END'
days Mon, Tue; periods 4;
teacher ann; subject theory, lab; class c size 20; room r seats 25;
rule theory_first: never a, b where a.class == b.class
  and a.subject == lab and b.subject == theory and a < b;
END
cat > tmp/term <<'END'
T1 A Tue 4 ann c r theory
X  B Mon 1 ann c r lab
T2 B Mon 2 ann c r theory
END
tmp/main test tmp/labs tmp/term
```
```text
theory_first: broken by X T2
1 of 1 rules broken
```

If two lessons first take place at the same time, neither is `<` the other and each is `<=` the
other, whichever is written first. So write `a <= b` to forbid a lab at the theory's own time too.

## Speed
A rule is quick when `and` ties its lessons together by `==` or `clash`, directly or in a define,
since they can then be looked up: a double booking among a million lessons takes about two seconds.
The same goes for `==` between a lesson and an `each` variable. Putting the lessons in order too, as
with `and a < b`, keeps those lookups: `theory_first` takes about a second on a million lessons.

A rule that isn't over at once is also searched in other forms, in turns, until one of them ends:
- **Multiplied out,** so `x and (y or z)` is about as quick as `x and y or x and z`.
- **With its lessons chosen in another order,** which is found by trying each on a sample. So the
  order of the names after `never` matters little.
- **Without its comparisons of lessons,** such as `a < b`. If nothing breaks that, the rule is `ok`.
- **With foresight,** which remembers how early the lessons that are left could be found, by the
  little that they depend on. On 2,520 lessons, `a.period + b.period + c.period + d.period > 24 and
  a.teacher != b.teacher` gives its first 100 breaches in about a second or less.

The turns cost time too. A rule takes up to a few times as long as it would just as written, and
may take five or ten times as long as its quickest form would alone.

But a rule that isn't broken tries every binding, and every combination of lessons that its lookups
leave. So these can be slow, and so can the search up to a first breach:
- An alternative with a lesson that has no such tie, either of its own or in the part that it
  shares. An order is no tie, and neither is `a <= b and b <= a`. Foresight only helps while the
  conditions read little: the sum above is slow on 100,000 lessons.
- Ties that take over 1,000 alternatives to bring out, or fewer on a long timetable: 700 for 2,800
  lessons, and at least 64. `or`s side by side multiply, so seven of three alternatives are too many.
- Ties inside a comparison of two bools, as in `(x or y) == z`.
- Many bindings that no `==` narrows, or many millions of any kind. A double booking among 2,520
  lessons takes over a minute under 46,656 bindings that it only uses with `!=`.
- Four lessons that are only loosely tied, as by `clash` alone, or by their class or their day,
  unless two of them already rule most out. With `clash`, a limit on the sum of four class sizes
  takes one to three minutes on 48 classes.
- A `never` that is only unbroken because of its comparisons of lessons. It may be quick without
  them, while it reads no times and most lessons look alike. But `a < b` reads them, as `.day` and
  `.period` do.
- Defines that would make a rule some 32 times as long, or a million terms, if written out.

`list` makes the same search, and stops one breach after MAX. So a rule that isn't broken takes as
long as in `test`, and memory only grows with what is shown. On 84,000 lessons, the 84,000 breaches
of a three-way double booking take a second. `never a, b, c, d where true` gives its first 100 at
once, and its first million in under three seconds. These can be slow in `list`, though `test` is
quick:
- A rule of one of the shapes above, that has an early breach but no more than MAX in all, or whose
  others come late. Ruling out more is as slow as on a clean draft.
- A runaway `never` of four lessons that it tells apart, with a very large MAX. Each set is met in
  up to 24 orders, so `where a.teacher != b.teacher` takes about 25 seconds for a million breaches.
  One that needs foresight slows much sooner: the sum of periods above takes 4 seconds for 1,000
  breaches, and 20 or more for 10,000.
- A `never` with a great many bindings that yield the same sets over again, as with
  `each t: teacher, k: class` and `l.teacher != t and l.class != k and l.day > Mon`. Every binding
  goes through up to MAX sets, unless there is no earlier set left that isn't a breach.

## What's proved
**A rule is called `ok` exactly when nothing breaks it.** Otherwise `test` finds the earliest set of
lessons that shows a breach, and the first values of the `each` variables that give that set (R9,
R11 to R13). Its last line counts just the broken rules.

**The breaches that are found for `list` are real, and none is found twice.** They come earliest
first. A breach of a `never` has the first `each` values that give it, and one of an `at most` has
all of its matching lessons (R16, R17). None is missing, unless there are more than MAX, and then all
that are missing come after those found. `list` and `test` call the same rules broken, and a rule's
first breach begins with the lessons that `test` finds.

Both hold for models, timetables and integers of any size, whichever shortcuts the search takes. So
a lesson that meets two alternatives of an `or` counts once.

These are proved too:
- Two lessons clash exactly when they share a day, a period and a week (P1).
- One lesson is earlier than another exactly when its first week, day and period come first (R19).
  Two lessons are never each earlier than the other, and if a is earlier than b, and b than c, then
  a is earlier than c (P8).
- Lessons are sorted in that order, ties keep the order that they were read in, and sorting loses
  or repeats none (R10).
- Of two sets of lessons, the earlier is the one without the latest lesson that they don't share
  (P2). Of the breaches that are compared, the earliest is chosen, and a tie goes to the first
  `each` values (P4).
- `at most N` is broken exactly when more than N lessons match, and the first N + 1 show it (P3).
  `at least N` is broken exactly when fewer than N match, and all of them show it.
- A model is never accepted if a define calls itself, directly or through others. Which define is
  blamed, and that no other model is refused for this, are only tested.
- In a model, nothing but blanks is skipped after a comment's CR, on its line. The refusal and its
  place, that other comments are accepted, and the same rule for a timetable, are only tested.
- Once the report has been written, the exit code is 0 if no rule is broken, and otherwise 1. If
  writing it fails, the code is neither.
- When the arguments or a file are refused, no report is printed, and the exit code is 2 to 5. Which
  of those it is, is only tested.

The proofs stop in three places, and what lies beyond is only tested:
- **Reading the files.** They start from the rules and lessons as the program understood them, and
  not from the text. So it isn't proved that every line is read, or that a name or an operator is
  read as you meant it, such as `<`, `<=`, `>` and `>=` the right way round.
- **Printing the breaches.** They say which of `test`'s lines read `ok`, and what its last line
  says. They don't cover the IDs and names in its other lines, or joining the lines into one text.
  Nor do they cover any of `list`'s text: its `ok`s, headings and breaches, the cut at MAX, `over`,
  `short` and the last line.
- **Finishing.** They don't rule out a crash, or running out of memory, or say how long a run takes.

The main claims are on `find_breaches`, `find_witness`, `test_rules` and `list_breaches`, and
src/meaning.stet says what they take a rule to mean. The proofs assume the claims of Stet's own
libraries, such as its sort, its heap, its sorted map and its big integers.

## What's only tested
- From the two files' text to the report's lines, the program agrees with a simple model that lists
  every binding and every proof set (P5). The random inputs have up to 300 lessons for a rule of one
  variable, and 70, 24 and 13 for two, three and four. Others have up to five `each` variables, too
  many alternatives to plan, `or`s that are worth multiplying out, defines too large to copy in,
  integers of about 100 bits, or orders of lessons that often share a time. `list` is compared on
  them too, with a small MAX, the largest, and one at or just under a rule's count.
- Reordering a timetable's lines doesn't change which rules are broken (P6).
- A model that is accepted can be tested without an error (P7). This is tried on random models with
  one token changed, on integers of over 300 bits, and on the deepest defines that the limits allow.
- Which error is reported, with its line and column (R1 to R8, R14 and the limits). Random faulty
  files are compared with a simple checker, which interprets the spec's grammar and lists every
  error of the later phases before it picks one. There are chosen examples too.
- The arguments, MAX, the messages and each exit code, by examples, with a full disk and a closed
  pipe.
- Speed. Random rules give the search the same conditions as they do with their defines written
  out, and chosen and random rules on 3,000 lessons have to end in time. So do random rules with an
  `or` in any place, on 1,204 lessons, and rules that are quick as written with up to 1,000 `or`s.
  `list` has to end on runaway rules, and on random tied rules with thousands of breaches. Memory is
  only measured by hand.
- Speed on 2,520 lessons, of random rules with an `or` beside their long form, with comparisons of
  lessons added, with their names in other orders, and of runaway rules on periods or days. Each
  only has to end in time, so how the forms' times compare is only measured by hand.
- The built program on 100,000 lessons, on a million breaches, and on very long and deep expressions
  (test/run.sh).

## What's checked as it runs
- The program can only read what its arguments name, and can't change any file (package.stet).
- Each proof set is in strictly descending order, which P2 relies on.
- Every index is in range, a `never` has one to four variables, and any other rule has one.

## The code
`stet doc FILE --code` prints a file without its proofs.

| Job | In src/ |
|-|-|
| Arguments, files and exit codes | main |
| A model's five phases | checker, which calls parser (with lexer and syntax), names and typing |
| What was read | model (with inputs and lesson_uses), school, timetable, lesson and problem |
| Evaluating an expression | machine, exact and answers |
| Finding a rule's witness | search, bindings, conditions, room, plan, lookup, lookalikes and witness |
| Keeping its first breaches, and adding those that were skipped | shortlist and breaches |
| Giving a slow rule's other forms their turns | turns (a part of search) and work |
| Those forms | splitting (with estimate), survey (a part of plan), loosening and foresight (a part of search) |
| The report's lines | report |
| What the claims take a rule to mean, and their lemmas | meaning and proofs/ |
| The simple model and its random inputs | plain.tests and worlds.tests |
| Schools and random rules for the tests of speed | ordinary.tests, drafts.tests and spellings.tests |
| The simple checker and its faulty files | plain_reader.tests, plain_checker.tests, plain_timetable.tests and faults.tests |
