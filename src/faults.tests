// Makes files that are probably faulty, by spoiling those of a random world in a few places.
import random { Rng }
import ./plain_reader { fixed_tokens }
import ./worlds { pick }

const numbers: List<Text> = [
  "0", "1", "007", "100", "101", "1000000", "1000001", "18446744073709551617",
]

const strays: List<Text> = ["!", "$", "é", "\u{0}", "\u{c}", "\u{feff}", "\""]

const separators: List<Text> = [
  " ", " ", " ", " ", "\n", "\t", "\r", "\r\n", " # é $ (\r;\n", "#\n\n",
]

type Draft { rng: Rng, tokens: List<Text> }

// A model whose faults are mostly in its grammar and its limits.
pub fn misspelled_model(seed: Int) -> List<u8> {
  var draft = Draft(seed)
  for _ in 0..draft.rng.between(1, 2) { draft.misspell() }
  var source = draft.written()
  if draft.rng.chance(0.1) { source.truncate(draft.rng.below(source.size)) }
  source
}

fn Draft.new(seed: Int) -> Draft {
  tokens = plain_reader.tokens_of(worlds.model_text(worlds.random_world(seed)))
  Draft { rng: random.new(-1 - seed), tokens: tokens[..tokens.size - 1].map(token => token.text) }
}

fn Draft.written(edit self) -> List<u8> {
  @tokens.map(token => pick(edit @rng, separators) + token).join("").into_bytes()
}

// The place of a token of which `is_wanted` is true, or of any token if there is none.
fn Draft.place(edit self, is_wanted: fn(Text) -> Bool) -> Int {
  places = List.filled_by(@tokens.size, at => at).filter(at => is_wanted(@tokens[at]))
  @rng.choice(places) else @rng.below(@tokens.size)
}

fn Draft.misspell(edit self) {
  at = @rng.below(@tokens.size - 1)
  word = pick(edit @rng, fixed_tokens + numbers + strays + ["zed", "_9", "AB", "Days"])
  match @rng.below(10) {
    0 => @tokens[at] = word
    1 => @tokens.insert(at, word)
    2 => _ = @tokens.remove(at)
    3 => @tokens[at] += @tokens.remove(at + 1)
    4 | 5 => {
      number = @place(token => token[0].is_digit())
      @tokens[number] = pick(edit @rng, numbers)
    }
    6 => {
      start = @place(token => token == "never")
      @tokens[start] += " " + List.filled_by(@rng.between(1, 4), n => "v{n},").join(" ")
    }
    7 | 8 => {
      start = @place(token => token is "where" | "and" | "(")
      depth = @rng.between(98, 101)
      opened = List.filled_by(depth, _ => pick(edit @rng, ["(", "(", "(", "f0(", "runs("]))
      @tokens[start] += " {opened.join("")} true {")".repeat(depth)} and"
    }
    else => {
      start = @place(token => token is "rule" | "define")
      defines = List.filled_by(@rng.between(197, 201), n => "define g{n}(x: int) = true;")
      @tokens.insert(start, defines.join("\n"))
    }
  }
}
