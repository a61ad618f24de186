#!/bin/sh
set -e
# Runs the built program on real files: each exit code, odd paths, and large inputs.

# same WHAT WANTED FOUND
same() {
  if [ "$3" != "$2" ]; then
    echo "$1: expected $2, but got $3"
    exit 1
  fi
}

# expect CODE STDOUT STDERR ARGUMENT...
expect() {
  wanted="$1|$2|$3"
  shift 3
  code=0
  timeout 30 "$PROGRAM" "$@" > out 2> err || code=$?
  same "$*" "$wanted" "$code|$(cat out)|$(cat err)"
}

# expect_verdict CODE VERDICT, for the one rule q in the file m, on the timetable t.
expect_verdict() { expect "$1" "$(printf 'q: %s\n%s of 1 rules broken' "$2" "$1")" "" test m t; }

repeat() { awk -v text="$1" -v n="$2" 'BEGIN { for (i = 0; i < n; i++) printf "%s", text }'; }

# chain STEP LAST writes 200 defines. In STEP, @ stands for the next define.
chain() {
  awk -v step="$1" -v last="$2" 'BEGIN {
    for (i = 0; i < 199; i++) {
      body = step
      gsub(/@/, "f" (i + 1), body)
      print "define f" i "(x: int, y: int) = " body ";"
    }
    print "define f199(x: int, y: int) = " last ";"
  }'
}

awk 'BEGIN {
  print "days d0, d1, d2, d3, d4; periods 8; subject s;"
  for (i = 0; i < 2500; i++) print "teacher t" i "; class c" i " size 20; room r" i " seats 25;"
}' > school

echo "Exit codes and paths"
expect 2 "" "usage: check MODEL, test MODEL TIMETABLE, or list MODEL TIMETABLE [MAX]" --help
odd=$(printf 'no such \377 file')
expect 3 "" "$odd: cannot read" check "$odd"
two_lines=$(printf 'no such\nfile')
expect 3 "" "$two_lines: cannot read" check "$two_lines"
expect 3 "" ".: cannot read" test school .
printf 'days \377' > ./-m
expect 4 "" "-m:1:6: syntax: expected a name" check -m
echo "x" > t
expect 5 "" "t:1:1: syntax: expected 8 fields" test school t
cat school | expect 0 "ok: 0 rules" "" check /dev/stdin

echo "Output that is lost never passes for a verdict"
echo "L A d0 1 t0 c0 r0 s" > t
{ cat school; seq -f 'rule q%g: never a where true;' 20000; } > many
echo "rule q: never a where true;" | cat school - > one
for command in "check one" "test school t" "test one t" "test many t" "list school t" "list many t"; do
  code=0
  "$PROGRAM" $command > /dev/full 2> err || code=$?
  same "$command on a full disk" "101, 1 line" "$code, $(grep -c . err) line"
done

# The program only starts once its reader has gone, since a pipe could hold the whole report.
mkfifo gone
for command in test list; do
  { cat gone; "$PROGRAM" $command many t 2> err || echo $? > code; } | { exec <&-; : > gone; }
  same "$command on a closed pipe" "141|" "$(cat code)|$(cat err)"
  rm code
done

echo "Long and deep expressions"
{ cat school; echo "rule q: never a where $(repeat 'not ' 1000001) true;"; } > m
expect_verdict 0 "ok"
{ cat school; echo "rule q: never a where $(repeat 'a.period + ' 300000) 0 == 300000;"; } > m
expect_verdict 1 "broken by L"
{ cat school; echo "rule q: never a where $(repeat 'true and ' 300000) false;"; } > m
expect_verdict 0 "ok"
{ cat school; echo "rule q: never a where f0(a.period, 0);"; } > calls
deepest="$(repeat 'false or true and not false == (' 99) @(x + x, y) $(repeat ')' 99)"
{ cat calls; chain "$deepest" "x + 1 > x and x > 0"; } > m
expect_verdict 1 "broken by L"
divisible="$(repeat 'true and not (false or not (' 49) @(x, y) $(repeat '))' 49)"
{ cat calls; chain "$divisible" "x > y"; } > m
expect_verdict 1 "broken by L"
{ cat calls; chain "@(x + 1, y) and @(x, y + 1) and @(x, y)" "x + y <= 200"; } > m
expect_verdict 1 "broken by L"
{ cat school; echo "rule q: never a, b where a < b and f0(a.period, b.period);"; } > calls
{ cat calls; chain "$deepest" "x + 1 > x and x > 0"; } > m
expect_verdict 0 "ok"

echo "100,000 lessons, in which only the last is double booked"
awk 'BEGIN {
  for (n = 0; n < 100000; n++) {
    i = n % 2500
    print "L" n, "AB", "d" int(n / 20000), int(n / 2500) % 8 + 1, "t" i, "c" i, "r" i, "s"
  }
  print "extra B d4 8 t7 c7 r7 s"
}' > t
{ cat school; echo "rule q: never a, b where a.teacher == b.teacher and clash(a, b);"; } > m
expect_verdict 1 "broken by L97507 extra"
shared="a.teacher == b.teacher or a.class == b.class or a.room == b.room"
{ cat school; echo "rule q: never a, b where clash(a, b) and ($shared);"; } > m
expect_verdict 1 "broken by L97507 extra"
{
  cat school
  echo "rule q: each o: room, w: week, d: day:"
  echo "at most 8 l where l.room == o and runs(l, w) and l.day == d;"
} > m
expect_verdict 1 "broken for o=r7 w=B d=d4 by $(seq -f 'L%g' -s ' ' 80007 2500 97507) extra"
{
  cat school
  echo "define next(x: lesson, y: lesson) ="
  echo "x.class == y.class and x.day == y.day and x.period + 1 == y.period;"
  echo "rule q: never a, b, c, d where next(a, b) and next(b, c) and next(c, d) and a.room != d.room;"
} > m
expect_verdict 0 "ok"
{ cat school; echo "rule q: never a, b where a.class == b.class and a < b and a.day > b.day;"; } > m
expect_verdict 0 "ok"
{ cat school; echo "rule q: never a, b where a > b and clash(a, b) and ($shared);"; } > m
expect_verdict 1 "broken by L97507 extra"
{
  cat school
  echo "rule q: never a, b, c, d where a.day == b.day and b.day == c.day and a.period != b.period"
  echo "and b.room != c.room and a.teacher == d.teacher and clash(a, d);"
} > m
expect_verdict 1 "broken by L80000 L80001 L97507 extra"
{
  cat school
  echo "rule q: never a, b, c, d where a.teacher == b.teacher and b.teacher == c.teacher"
  echo "and c.teacher == d.teacher and a.room.seats + b.room.seats < c.class.size + d.class.size"
  echo "and a < b and b < c and c < d;"
} > m
expect_verdict 0 "ok"

# expect_list HEADING LAST_BREACH RULE, with the largest MAX, on the timetable t.
expect_list() {
  { cat school; echo "rule q: $3;"; } > m
  code=0
  timeout 60 "$PROGRAM" list m t 1000000 > out || code=$?
  same "$3" "1|q: $1|q: $2" "$code|$(head -n 1 out)|$(tail -n 2 out | head -n 1)"
}

echo "100,000 lessons, in which every teacher is always double booked"
awk 'BEGIN {
  for (n = 0; n < 100000; n++) {
    i = n % 2500
    print "L" n, "AB", "d" int(n / 20000), int(n / 2500) % 8 + 1, "t" int(i / 2), "c" i, "r" i, "s"
  }
}' > t
expect_list "50000 breaches" "broken by L99998 L99999" "never a, b where clash(a, b) and ($shared)"
expect_list "50000 breaches" "broken by L99998 L99999" \
  "never a, b where a.teacher == b.teacher and a <= b and a >= b"
expect_list "50000 breaches" "broken for u=t1249 d=d4 p=8 by L99998 L99999 (1 over)" \
  "each u: teacher, d: day, p: period: at most 1 l where l.teacher == u and l.day == d and l.period == p"

echo "A million breaches of a runaway rule"
expect_list "more than 1000000 breaches" "broken by L14 L36 L56 L71" "never a, b, c, d where true"
expect_list "more than 1000000 breaches" "broken for k=c399 u=t2499 by - (1 short)" \
  "each k: class, u: teacher: at least 1 l where k != k and l.teacher == u"
