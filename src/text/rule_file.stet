// Reads a file of rules. README.md describes the format.
import scan { Scanner }
import ../assumptions { Assumption }
import ../questions { Kind, Question, Questions }
import ../rulebook { Permit, Rule, Rulebook }
import ./assumption_syntax { read_assumed }
import ./condition_syntax { read_condition }
import ./source { Source, blanks }
import ./words { Word, eat_keyword, read_name, read_quoted, read_word }

const letters = ascii_set_where(c => c.is_letter())

// A permit whose prerequisites are still names, since they may be declared further down.
data Draft { title: Text?, needs: List<Word> }

// Where the word `permit` is, and how many spaces and tabs its line starts with.
data Heading { at: Size, indent: Size }

type Declarations {
  questions: Questions = Questions.new(),
  permits: Map<Text, Size> = Map(),  // The position of each one's draft.
  drafts: List<Draft> = [],
  last_heading: Heading? = none,
  rules: Map<Text, Rule> = Map(),
  assumptions: Map<Text, Assumption> = Map(),
}
  claim every name, rule in @rules { rule.name == name }
  claim every name, assumption in @assumptions { assumption.name == name }

pub fn parse(text: Str) -> Rulebook {
  source = Source.new(text)
  var input = source.scanner(), declared = Declarations {}
  while input.skip_to_token() is not none {
    word = read_word(edit input)
    match word.text[..] {
      "question" => declared.read_question(edit input)
      "assume" => declared.read_assumption(edit input)
      "permit" => declared.read_permit(word, edit input)
      "needs" | "rule" => fail input.error_at(word.at, "'{word.text}' has to follow a permit")
      else => fail word.is_not("'question', 'assume', 'permit', 'needs' or 'rule'", input)
    }
  }

  permits = declared.resolve_permits(input)
  if permits.is_empty() { fail input.error_at(0, "these rules declare no permit") }
  Rulebook.new(declared.questions, permits, declared.rules.values(), declared.assumptions.values())
}

fn Declarations.read_question(edit self, edit input: Scanner) {
  name = read_name(edit input, "a question")
  input.expect_token(":")
  kind = read_kind(edit input)
  question = Question { name: name.text, kind, wording: read_quoted(edit input) }
  if not @questions.add(question) { fail declared_twice("a question", name, input) }
}

fn read_kind(edit input: Scanner) -> Kind {
  if input.eat_keyword("yes/no", letters) { return :yes_no }
  word = read_word(edit input)
  Kind.all.first_where(kind => kind.word == word.text)
    else fail word.is_not("'yes/no', 'count' or 'number'", input)
}

// Refuses a permit that looks as if it's inside the one before it, since it would take the rules
// that follow.
fn Declarations.expect_lined_up(edit self, keyword: Word, input: Scanner) {
  indent = @indent_at(keyword.at, input.text)
  if @last_heading is some(last) and indent > last.indent {
    advice = "permits don't nest, so line them up, each above its own rules and prerequisites"
    fail input.error_at(
      keyword.at,
      "this permit is indented further than the one before it: {advice}",
    )
  }

  @last_heading = Heading { at: keyword.at, indent }
}

// Returns how many spaces and tabs the line that has this position starts with.
fn Declarations.indent_at(self, at: Size, text: Str) -> Size {
  // Thousands of permits may share a line, so its start is only looked for once.
  if @last_heading is some(last) and not text[last.at..at].has('\n') { return last.indent }

  line_start = if text[..at].find_last('\n') is some(line_feed) { line_feed + 1 } else { 0 }
  text[line_start..at].skip(0, blanks)
}

fn Declarations.read_permit(edit self, keyword: Word, edit input: Scanner) {
  @expect_lined_up(keyword, input)
  name = read_name(edit input, "a permit")
  if @permits.has(name.text) { fail declared_twice("a permit", name, input) }

  var draft = Draft { title: read_quoted(edit input), needs: [] }
  loop {
    if eat_keyword(edit input, "needs") {
      draft.needs.push(read_name(edit input, "a permit"))
      while input.eat_token(",") { draft.needs.push(read_name(edit input, "a permit")) }
    } else if eat_keyword(edit input, "rule") {
      @read_rule(edit input, @drafts.size)
    } else {
      break
    }
  }

  @permits[name.text] = @drafts.size
  @drafts.push(draft)
}

fn Declarations.read_rule(edit self, edit input: Scanner, permit: Size) {
  name = read_name(edit input, "a rule")
  @expect_unused(name, input)
  input.expect_token(":")
  condition = read_condition(edit input, @questions)
  @rules[name.text] = Rule { name: name.text, permit, condition }
}

fn Declarations.read_assumption(edit self, edit input: Scanner) {
  name = read_name(edit input, "an assumption")
  @expect_unused(name, input)
  input.expect_token(":")
  condition = read_assumed(edit input, @questions)
  @assumptions[name.text] = Assumption { name: name.text, condition }
}

// Reasons cite both rules and assumptions, so those share one set of names.
fn Declarations.expect_unused(self, name: Word, input: Scanner) {
  if @rules.has(name.text) { fail declared_twice("a rule", name, input) }
  if @assumptions.has(name.text) { fail declared_twice("an assumption", name, input) }
}

fn Declarations.resolve_permits(self, input: Scanner) -> List<Permit> {
  claim if succeeds { result.all_distinct(permit => permit.name) }

  var permits = List<Permit>()
  for name, at in @permits {
    var prerequisites = List<Size>()
    for word in @drafts[at].needs {
      needed = @permits.get(word.text)
        else fail input.error_at(word.at, "no permit named '{word.text}' is declared")
      prerequisites.push_unique(needed)
    }

    permits.push(Permit { name, title: @drafts[at].title, prerequisites })
  }

  permits
}

fn declared_twice(what: Str, name: Word, input: Scanner) -> scan.ParseError {
  input.error_at(name.at, "there's already {what} named '{name.text}'")
}
