// Makes files that are probably faulty, by spoiling those of a random world in a few places.
import random { Rng }
import ./plain { World }
import ./plain_reader { fixed_tokens }
import ./worlds { pick }

const numbers: List<Text> = [
  "0", "1", "007", "100", "101", "1000000", "1000001", "18446744073709551617",
]

const strays: List<Text> = ["!", "$", "é", "\u{0}", "\u{c}", "\u{feff}", "\""]

const separators: List<Text> = [
  " ", " ", " ", " ", "\n", "\t", "\r", "\r\n", " # é $ (;\r \r\n", "#\n\n",
]

// Comments that go on after a CR.
const cut_comments: List<Text> = ["#\r;", " # é\r \r\tx \r", "# a\r# b", "#\r\u{c}"]

// `tokens` are those of the model that is being spoiled.
type Spoiler { rng: Rng, tokens: List<Text> }

// A model whose faults are mostly in its grammar and its limits.
pub fn misspelled_model(seed: Int) -> List<u8> {
  var spoiler = Spoiler(seed)
  for _ in 0..spoiler.rng.between(1, 2) { spoiler.misspell() }
  var source = spoiler.written()
  if spoiler.rng.chance(0.1) { source.truncate(spoiler.rng.below(source.size)) }
  source
}

// A model that mostly keeps to the grammar, so that its faults are in the later phases.
pub fn misworded_model(seed: Int) -> List<u8> {
  var spoiler = Spoiler(seed)
  if spoiler.rng.chance(0.3) { spoiler.add_tangled_defines() }
  for _ in 0..spoiler.rng.below(4) { spoiler.misword() }
  spoiler.written()
}

fn Spoiler.new(seed: Int) -> Spoiler {
  tokens = plain_reader.tokens_of(worlds.model_text(worlds.random_world(seed)))
  Spoiler { rng: random.new(-1 - seed), tokens: tokens[..tokens.size - 1].map(token => token.text) }
}

fn Spoiler.written(edit self) -> List<u8> {
  @tokens.map(token => pick(edit @rng, separators) + token).join("").into_bytes()
}

// The place of a token of which `is_wanted` is true, or of any token if there is none.
fn Spoiler.place(edit self, is_wanted: fn(Text) -> Bool) -> Int {
  places = List.filled_by(@tokens.size, at => at).filter(at => is_wanted(@tokens[at]))
  @rng.choice(places) else @rng.below(@tokens.size)
}

fn Spoiler.misspell(edit self) {
  at = @rng.below(@tokens.size - 1)
  word = pick(edit @rng, fixed_tokens + numbers + strays + ["zed", "_9", "AB", "Days"])
  match @rng.below(11) {
    0 => @tokens[at] = word
    1 => @tokens.insert(at, word)
    2 => _ = @tokens.remove(at)
    3 => @tokens[at] += @tokens.remove(at + 1)
    4 | 5 => {
      number = @place(token => token[0].is_digit())
      @tokens[number] = pick(edit @rng, numbers)
    }
    6 => {
      start = @place(token => token == "never")
      @tokens[start] += " " + List.filled_by(@rng.between(1, 4), n => "v{n},").join(" ")
    }
    7 | 8 => {
      start = @place(token => token is "where" | "and" | "(")
      depth = @rng.between(98, 101)
      opened = List.filled_by(depth, _ => pick(edit @rng, ["(", "(", "(", "f0(", "runs("]))
      @tokens[start] += " {opened.join("")} true {")".repeat(depth)} and"
    }
    9 => @tokens[at] += pick(edit @rng, cut_comments) + "\n"
    else => {
      start = @place(token => token is "rule" | "define")
      defines = List.filled_by(@rng.between(197, 201), n => "define g{n}(x: int) = true;")
      @tokens.insert(start, defines.join("\n"))
    }
  }
}

fn is_name(token: Str) -> Bool { token[0].is_letter() and not fixed_tokens.has(token) }

// Words that the grammar accepts in each other's place.
const word_groups: List<List<Text>> = [
  ["==", "!=", "<", "<=", ">", ">=", "+", "-", "and", "or"],
  ["teacher", "class", "room", "subject", "day", "period", "size", "seats"],
  ["teacher", "class", "day", "week", "period", "int", "lesson"],
  ["true", "A", "1", "l0", "day9"],
]

// Ways to put something else where a value stood, which `@` stands for.
const rewordings: List<Text> = [
  "(@)",
  "((@).day)",
  "@.class.size",
  "@.day.period",
  "@.room.size",
  "(not not @)",
  "(@ or true)",
  "(1 + @)",
  "runs(@)",
  "runs(@, A)",
  "f0(@)",
  "f1(@, 1).period",
  "(clash(@) < 1)",
  "(f0(@) + 1 == 2 and true)",
  "(not clash(@, l0, l0))",
  "(runs(@) + 1 or true)",
  "runs(clash(@) == true, A)",
  "runs(runs(@) or true, A)",
  "r0(@)",
  "l0(@)",
]

fn Spoiler.misword(edit self) {
  names = @tokens.filter(token => is_name(token)) + ["zed"]
  match @rng.below(8) {
    0 | 1 => {
      at = @place(token => is_name(token))
      @tokens[at] = pick(edit @rng, names)
    }
    2 | 3 => {
      group = pick(edit @rng, word_groups)
      at = @place(token => group.has(token))
      @tokens[at] = pick(edit @rng, group)
    }
    else => {
      operands = List.filled_by(@tokens.size, at => at).filter(at => @is_operand(at))
      at = pick(edit @rng, operands)
      @tokens[at] = pick(edit @rng, rewordings).replace("@", @tokens[at])
    }
  }
}

fn Spoiler.is_operand(self, at: Int) -> Bool {
  0 < at < @tokens.size - 1
    and (@tokens[at - 1] is "where" | "not" | "(" or word_groups[0].has(@tokens[at - 1]))
    and @tokens[at] is not "not" | "("
    and @tokens[at + 1] is not "(" | ":"
}

// Defines that call each other at random, so that some are on a cycle and some only lead to one.
fn Spoiler.add_tangled_defines(edit self) {
  count = @rng.between(1, 6)
  for index in 0..count {
    calls = List.filled_by(@rng.below(3), _ => "g{@rng.below(count)}(x)") + ["true"]
    operator = pick(edit @rng, ["and", "or not", "or true =="])
    at = @place(token => token == "rule")
    @tokens.insert(at, "define g{index}(x: int) = {calls.join(" {operator} ")};")
  }
}

const odd_fields: List<Text> = [
  "L0", "L1", "rule", "_", "9L", "a-b", "BA", "ab", "ABA", "AB", "0", "01", "5", "+1", "1_0", "-1",
  "Day9", "day9", "room9", "teacher9", "r0", "f0", "x#y", "",
]

// A timetable with odd blanks and comments, and with up to `most_faults` fields changed.
pub fn untidy_timetable(world: World, seed: Int, most_faults: Int) -> List<u8> {
  var rng = random.new(-1 - seed), text = ""
  var rows = worlds.timetable_text(world).lines().map(line => line.words().map(word => Text(word)))
  for _ in 0..if rows.is_empty() { 0 } else { rng.between(0, most_faults) } {
    edit row = rows[rng.below(rows.size)]
    column = pick(edit rng, [0, 3, 7, rng.below(8), rng.below(8)])
    row[column] = match rng.below(9) {
      0 => row[column] + pick(edit rng, strays + [" x"])
      3 => row[column] + pick(edit rng, ["", "\n"]) + pick(edit rng, cut_comments)
      1 | 2 => if column == 0 { "L0" } else { pick(edit rng, numbers) }
      else => pick(edit rng, odd_fields)
    }
  }

  for row in rows {
    text.add(pick(edit rng, ["", "", " ", "\r\n", "# L0 A\n", " \t#\n\t"]))
    text.add(row[0])
    for field in row[1..] {
      text.add(pick(edit rng, [" ", " ", "\t", "\r", " \t "]) + field)
    }

    text.add(pick(edit rng, ["\n", "\n", "\r\n", " \n", "#é x\n", " # x\r \r\n"]))
  }

  if rng.chance(0.5) { _ = text.pop() }
  text.into_bytes()
}
