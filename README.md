# Timetable constraint language

Write a school's constraints once, in a small typed language, and test draft timetables against
them. For each broken rule, the program names the earliest set of lessons that shows the breach.
SPEC.md has the language, the messages and the exit codes.

## Running it
`stet build` writes the program to tmp/main. Then:

```sh
cat > tmp/school <<'END'
days Mon, Tue; periods 4;
teacher ann, bob; subject art; class c size 20; room r seats 25;
rule busy: never a, b where a.teacher == b.teacher and clash(a, b);
rule used: each t: teacher: at least 1 l where l.teacher == t;
rule fit: never l where l.class.size > l.room.seats;
END
cat > tmp/draft <<'END'
L1 A  Mon 1 ann c r art
L2 B  Mon 1 ann c r art
L3 AB Mon 1 ann c r art
END
tmp/main check tmp/school
tmp/main test tmp/school tmp/draft
```
```text
ok: 3 rules
busy: broken by L1 L3
used: broken for t=bob by -
fit: ok
2 of 3 rules broken
```

A rule is quick when `and` ties its lessons together by `==` or `clash`, directly or in a define,
since they can then be looked up: a double booking among a million lessons takes about two seconds.
Otherwise a `never` that isn't broken may have to try every combination of its lessons.

## What's proved
- The clash function is true exactly when two lessons share a day, a period and a week (P1).
- One set of lessons is called earlier than another exactly when its sum of 2 to the power of each
  rank is smaller (P2).
- Given the matching lessons, `at most N` has a witness exactly when there are more than N, and it
  is the first N + 1 (P3). Finding those lessons is only tested.
- Of the candidates that it's given, the chooser picks an earliest set, with the first binding among
  ties, and picks none only if there are none (P4). That the search gives it the right candidates is
  only tested.

## What's only tested
- The report equals that of a simple model that lists every binding and every proof set, on small
  random models and timetables (P5). This covers lesson order, evaluation and the search's shortcuts.
- Reordering a timetable's lines doesn't change which rules are broken (P6).
- A model that is accepted can be tested without an error (P7). This is tried on random models with
  one token changed, on integers of over 300 bits, and on the deepest defines that the limits allow.
- Each error's code and position, and each exit code, by examples.

## What's checked as it runs
- The program can only read what its arguments name, and can't change any file (package.stet).
- Each proof set is in strictly descending order, which P2 relies on.

## The code
| Job | In src/ |
|-|-|
| Arguments, files and exit codes | main |
| A model's five phases | checker, which calls parser (with lexer and syntax), names and typing |
| What was read | model, school, timetable, lesson and problem |
| Evaluating an expression | machine, exact and answers |
| Finding a rule's witness | search, bindings, conditions, plan, lookalikes and witness |
| The report's lines | report |
| The simple model and its random inputs | plain.tests and worlds.tests |
