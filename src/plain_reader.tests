// A simple model of the reading phase (R2 and Limits), which shares no code with the program. It
// interprets SPEC.md's grammar, and then lists every error that the file has.

const grammar: List<Text> = [
  `model = "days" names ";" "periods" INT ";" { decl ";" }`,
  `names = NAME { "," NAME }`,
  `decl = "teacher" names | "subject" names`,
  `decl = "class" NAME "size" INT | "room" NAME "seats" INT`,
  `decl = "define" NAME "(" binds ")" "=" expr`,
  `decl = "rule" NAME ":" [ "each" binds ":" ] body`,
  `binds = NAME ":" type { "," NAME ":" type }`,
  `type = "teacher" | "class" | "room" | "subject" | "day"`,
  `type = "week" | "period" | "int" | "lesson"`,
  `body = "never" names "where" expr`,
  `body = "at" ( "most" | "least" ) INT NAME "where" expr`,
  `expr = conj { "or" conj }`,
  `conj = neg { "and" neg }`,
  `neg = { "not" } cmp`,
  `cmp = sum [ ( "==" | "!=" | "<" | "<=" | ">" | ">=" ) sum ]`,
  `sum = post { ( "+" | "-" ) post }`,
  `post = atom { "." field }`,
  `field = "teacher" | "class" | "room" | "subject" | "day" | "period" | "size" | "seats"`,
  `atom = INT | "true" | "false" | "A" | "B" | NAME | "(" expr ")"`,
  `atom = ( NAME | "runs" | "clash" ) "(" expr { "," expr } ")"`,
]

// Every quoted word and symbol of the grammar.
pub const fixed_tokens: List<Text> = quoted_in(grammar)
const productions: Map<Text, List<Pattern>> = productions_of(grammar)

// `kind` is a production's name, or for a token NAME, INT, FIXED, STRAY or END.
pub data Node { kind: Text, at: Int, text: Text = "", children: List<Node> = [] }
pub data Fault { at: Int, code: Text }

type Pattern = item(Text) | sequence(List<Pattern>) | choice(List<Pattern>) | repeated(Pattern)

fn quoted_in(lines: [Text]) -> List<Text> {
  quoted = lines.join(" ").words().filter(word => word.starts_with(`"`))
  Set.of(quoted.map(word => Text(word.trim_chars(`"`)))).keys()
}

fn productions_of(lines: [Text]) -> Map<Text, List<Pattern>> {
  var found = Map<Text, List<Pattern>>()
  for line in lines {
    var words = line.words().map(word => Text(word))
    name = words[0]
    var rest = words[2..].reversed()
    found.get_or_insert(name, []).push(pattern_from(edit rest))
  }

  found
}

// `words` is reversed. Reads up to a closing bracket or the end.
fn pattern_from(edit words: List<Text>) -> Pattern {
  var options: List<List<Pattern>> = [[]]
  while words.pop() is some(word) and word is not ")" | "]" | "}" {
    if word == "|" {
      options.push([])
      continue
    }

    pattern: Pattern = match word {
      "(" => pattern_from(edit words)
      "[" => :choice([pattern_from(edit words), :sequence([])])
      "\{" => :repeated(pattern_from(edit words))
      else => :item(word)
    }

    options[options.size - 1].push(pattern)
  }

  :choice(options.map(option => Pattern.sequence(option)))
}

pub fn is_name_byte(byte: u8) -> Bool { byte is 'a'..='z' | 'A'..='Z' | '0'..='9' | '_' }

// The first CR of the first comment that has more than blanks after a CR.
pub fn misplaced_cr(source: [u8]) -> Int? {
  var in_comment = false, first_cr: Int? = none
  for at, byte in source {
    in_comment = byte == '#' or (in_comment and byte != '\n')
    if not in_comment {
      first_cr = none
    } else if first_cr is none {
      if byte == '\r' { first_cr = at }
    } else if byte is not ' ' | '\t' | '\r' {
      return first_cr
    }
  }

  none
}

// The last token is END, or else STRAY for a byte that starts none or for a misplaced CR.
pub fn tokens_of(source: [u8]) -> List<Node> {
  var tokens = List<Node>(), at = 0, in_comment = false
  misplaced = misplaced_cr(source)
  while at < source.size {
    if misplaced == at { return tokens + [Node { kind: "STRAY", at }] }
    in_comment = source[at] == '#' or (in_comment and source[at] != '\n')
    if in_comment or source[at] is ' ' | '\t' | '\r' | '\n' {
      at += 1
      continue
    }

    token = token_at(source, at) else return tokens + [Node { kind: "STRAY", at }]
    at += token.text.size
    tokens.push(token)
  }

  tokens + [Node { kind: "END", at }]
}

fn token_at(source: [u8], at: Int) -> Node? {
  rest = source[at..]
  if not is_name_byte(rest[0]) {
    symbols = fixed_tokens.filter(symbol => rest.starts_with(symbol))
    return Node { kind: "FIXED", at, text: try symbols.max_by(symbol => symbol.size) }
  }

  is_number = rest[0].is_digit()
  size = rest.find_where(byte => not if is_number { byte.is_digit() } else { is_name_byte(byte) })
  text = rest[..size else rest.size].utf8_lossy()
  kind = if is_number { "INT" } else if fixed_tokens.has(text) { "FIXED" } else { "NAME" }
  Node { kind, at, text }
}

// `furthest` counts the most tokens that any attempt has matched. The next one can't continue.
type Reader { tokens: [Node], furthest: Int = 0 }
data Match { nodes: List<Node>, end: Int }

// Returns the longest match that starts at the token `start`.
fn Reader.longest(edit self, pattern: Pattern, start: Int) -> Match? {
  var whole = Match { nodes: [], end: start }
  match pattern {
    :item(name) => return @item(name, start)
    :choice(options) => return @longest_of(options, start)
    :sequence(parts) => for part in parts { whole.add(try @longest(part, whole.end)) }
    :repeated(part) => while @longest(part, whole.end) is some(more) { whole.add(more) }
  }

  whole
}

fn Match.add(edit self, take more: Match) {
  @end = more.end
  @nodes.append(take more.nodes)
}

fn Reader.longest_of(edit self, options: [Pattern], start: Int) -> Match? {
  var matches = options.filter_map(option => @longest(option, start))
  matches.sort_by(each => each.end)
  matches.pop()
}

fn Reader.item(edit self, name: Str, start: Int) -> Match? {
  token = @tokens[start]
  if productions.get(name) is some(options) {
    Match { nodes, end } = try @longest_of(options, start)
    return Match { nodes: [Node { kind: name, at: token.at, children: nodes }], end }
  }

  is_quoted = name.size > 2 and name[0] == '"' and name[1..name.size - 1] == token.text
  if name != token.kind and not is_quoted { return none }
  @furthest = max(@furthest, start + 1)
  Match { nodes: [token], end: start + 1 }
}

// Returns the model's tree, or fails with the earliest error of the reading phase.
pub fn read_model(source: [u8]) -> Node fails Fault {
  tokens = tokens_of(source)
  var reader = Reader { tokens }
  whole = reader.item("model", 0)

  // A token that can't continue breaks no limit, since `syntax` wins there.
  refuse_excess(tokens[..reader.furthest])
  if whole is some(all) and tokens[all.end].kind == "END" { return all.nodes[0] }
  fail Fault { at: tokens[reader.furthest].at, code: "syntax" }
}

// Whether the digits are a number from `low` to `high`.
pub fn is_within(digits: [u8], low: Int, high: Int) -> Bool {
  var value = 0
  for digit in digits { value = min(value * 10 + Int(digit - '0'), high + 1) }
  low <= value <= high
}

fn refuse_excess(tokens: [Node]) {
  var open = 0, defines = 0
  for index, token in tokens {
    open += Int(token.text == "(") - Int(token.text == ")")
    defines += Int(token.text == "define")
    is_fifth = index >= 9
      and tokens[index - 9].text == "never"
      and [1, 3, 5, 7].all(back => tokens[index - back].text == ",")
    if open > 100 or defines > 200 or is_fifth { fail Fault { at: token.at, code: "limit" } }
    if token.kind != "INT" { continue }
    (low, high) = if tokens[index - 1].text == "periods" { (1, 100) } else { (0, 1_000_000) }
    if not is_within(token.text, low, high) { fail Fault { at: token.at, code: "range" } }
  }
}

// Returns "LINE:COL: CODE".
pub fn Fault.shown(self, source: [u8]) -> Text {
  var line = 1, column = 1
  for byte in source[..@at] {
    (line, column) = if byte == '\n' { (line + 1, 1) } else { (line, column + 1) }
  }

  "{line}:{column}: {@code}"
}
