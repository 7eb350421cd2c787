// Reads the user's corrections, and says why one can't be carried out.
import unicode
import ./block { Label, Role }

pub data Correction { label: Label, change: Change }

// A block may continue or follow nothing.
pub type Change = becomes(Role) | continues(Label?) | follows(Label?) | splits(line: Int)

pub type Problem =
  | unreadable
  | unknown_role(Text)
  | unknown_block(Label)
  | different_roles(Role, Role)
  | not_in_stories(Label, Role)
  | moves_too(Label)
  | empty_part(Label)

Problem is Shown {
  fn text(self) -> LogLine {
    match self {
      :unreadable => "expected a correction like \"1.7 is sidebar\""
      :unknown_role(name) => "{name} isn't a role: use headline, subheading, body, sidebar, footnote, jump, header or footer"
      :unknown_block(label) => "the map has no block {label.text()}"
      :different_roles(role, other) => "a {role.name} block can't continue a {other.name} block"
      :not_in_stories(label, role) =>
        "block {label.text()} is a {role.name}, so it isn't in the stories"
      :moves_too(label) => "block {label.text()} would itself be moved"
      :empty_part(label) => "one part of block {label.text()} would have no words"
    }
  }
}

// A line of the file of corrections that stops the run.
pub data Refusal { line_number: Int, problem: Problem }

// A blank line or a comment has no correction.
pub fn parse(line: Str) -> Correction? {
  words = unicode.words(line)
  first = try words.first()
  if first.starts_with("#") { return none }

  label = parse_label(first)
  change: Change = match words[1..] {
    ["is", name] => :becomes(Role.from_name(name) else fail Problem.unknown_role(name))
    ["continues", other] => :continues(parse_target(other))
    ["follows", other] => :follows(parse_target(other))
    ["splits", "at", "line", number] => :splits(parse_number(number))
    else => fail Problem.unreadable
  }

  Correction { label, change }
}

fn parse_target(word: Str) -> Label? {
  if word == "nothing" { none } else { parse_label(word) }
}

fn parse_label(word: Str) -> Label {
  (page, some(number)) = word.cut('.') else fail Problem.unreadable
  Label { page: parse_number(page), number: parse_number(number) }
}

fn parse_number(word: Str) -> Int { word.parse_digits(10) else fail Problem.unreadable }
