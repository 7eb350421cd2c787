// Carries out corrections as a person with scissors would, from the words of README.md and
// NOTES.md. It's a slow model for arrangement.stet, and shares no code with it.
import random { Rng }
import ./block { Label, Role }
import ./helpers { fault_in }
import ./reading { Reading }
import ./report
import ./source
import ./typesetter { Extras }

// A block, with the numbers of its lines on its page.
data Slip { label: Label, role: Role, lines: List<Int> }

type Strip = List<Slip>  // a passage

data Board { stories: List<Strip>, others: List<Strip> }

type Impossible {}

fn in_stories(role: Role) -> Bool { role is :headline | :subheading | :body }

fn rank(slip: Slip) -> Int { 1000 * slip.label.page + slip.label.number }

fn name(slip: Slip) -> Text { "{slip.label.page}.{slip.label.number}" }

fn board_of(restored: Reading) -> Board {
  strips: List<Strip> = restored.passages.map(passage => passage.labels.map(label => {
    entry = restored.blocks.first_where(listed => listed.label == label) else panic("not listed")
    Slip { label, role: entry.block.role, lines: entry.block.lines.map(line => line.row + 1) }
  }))

  Board {
    stories: strips.filter(strip => in_stories(strip[0].role)),
    others: strips.filter(strip => not in_stories(strip[0].role)),
  }
}

fn Board.slips(self) -> List<Slip> { (@stories + @others).flatten().sorted_by(rank) }

fn Board.tidy(edit self) {
  @stories.retain(strip => strip.size > 0)
  @others.retain(strip => strip.size > 0)
  @others.sort_by(strip => rank(strip[0]))
}

// Which strip has a slip, and where. It's impossible to go after one that's been lifted.
fn locate(strips: [Strip], slip: Slip) -> (Int, Int) {
  for index, strip in strips {
    if strip.find(slip) is some(at) { return (index, at) }
  }

  fail Impossible {}
}

fn Board.give_role(edit self, slip: Slip, role: Role) {
  if role == slip.role { return }

  alone: Strip = [Slip { ..slip, role }]
  if in_stories(slip.role) and in_stories(role) {
    (index, at) = locate(@stories, slip)
    strip = copy @stories[index]
    @stories.replace_range(index, index + 1, [copy strip[..at], alone, copy strip[at + 1..]])
    return
  }

  for edit strip in @stories { strip.retain(other => other != slip) }
  for edit strip in @others { strip.retain(other => other != slip) }
  if not in_stories(role) { return @others.push(alone) }

  nearest = @slips().last_where(other => in_stories(other.role) and rank(other) < rank(slip))
    else return @stories.insert(0, alone)
  (index, at) = locate(@stories, nearest)
  if role is not :body { divide(edit @stories, index, at + 1) }
  @stories.insert(index + 1, alone)
}

fn divide(edit strips: List<Strip>, index: Int, at: Int) {
  rest = strips[index].split_off(at)
  strips.insert(index + 1, rest)
}

fn Board.go_on(edit self, slip: Slip, other: Slip?) {
  edit strips = if in_stories(slip.role) { @stories } else { @others }
  (index, at) = locate(strips, slip)
  before = other else return divide(edit strips, index, at)
  if before.role != slip.role { fail Impossible {} }

  lifted = strips[index].split_off(at)
  (target, place) = locate(strips, before)
  divide(edit strips, target, place + 1)
  strips[target].append(lifted)
}

fn Board.follow(edit self, slip: Slip, other: Slip?) {
  (index, at) = locate(@stories, slip)
  var lifted: List<Strip> = [@stories[index].split_off(at)]
  while slip.role is not :body and index + 1 < @stories.size {
    next = @stories[index + 1][0].role
    if next is :headline or next == slip.role { break }
    lifted.push(@stories.remove(index + 1))
  }

  to = if other is some(before) { locate(@stories, before).0 + 1 } else { 0 }
  @stories.replace_range(to, to, lifted)
}

fn Board.cut(edit self, slip: Slip, line: Int) {
  (upper, lower) = (slip.lines.filter(at => at < line), slip.lines.filter(at => at >= line))
  if upper.is_empty() or lower.is_empty() { fail Impossible {} }

  var label = slip.label
  while @slips().any(other => other.label == label) { label.number += 1 }
  edit strips = if in_stories(slip.role) { @stories } else { @others }
  (index, at) = locate(strips, slip)
  strips[index][at].lines = upper
  strips[index].insert(at + 1, Slip { label, role: slip.role, lines: lower })
}

// Makes up a correction, writes it in `fixes`, and tries to carry it out.
fn Board.try_any(edit self, edit rng: Rng, edit fixes: Text) {
  slips = @slips()
  slip = slips[rng.below(slips.size)]
  choices = if rng.chance(0.5) { slips.filter(like => like.role == slip.role) } else { copy slips }
  other: Slip? = if rng.chance(0.15) { none } else { choices[rng.below(choices.size)] }
  target = other.map(name) else "nothing"
  match rng.below(4) {
    0 => {
      role = Role.all[rng.below(if rng.chance(0.5) { 3 } else { 8 })]
      fixes += "{name(slip)} is {role.name}\n"
      @give_role(slip, role)
    }
    1 => {
      fixes += "{name(slip)} continues {target}\n"
      @go_on(slip, other)
    }
    2 => {
      fixes += "{name(slip)} follows {target}\n"
      @follow(slip, other)
    }
    else => {
      line = slip.lines[rng.below(slip.lines.size)] + rng.below(2)
      fixes += "{name(slip)} splits at line {line}\n"
      @cut(slip, line)
    }
  }

  @tidy()
}

fn newsletter(seed: Int, size: Int) -> Text {
  extras = Extras { wander: seed % 2, has_sidebars: true, has_footnotes: true, has_jumps: true }
  typesetter.issue(seed, extras).text.first_bytes(size)
}

test "any corrections give what the model does, and a report that passes the proofreader" {
  seed = each(0..120)
  document = newsletter(seed, 600 + 50 * seed)
  pages = source.read_pages(document)
  var rng = random.new(seed), board = board_of(reading.restore(pages)), fixes = ""
  for _ in 0..30 {
    var tried = copy board, longer = copy fixes
    tried.try_any(edit rng, edit longer) catch _ {
      expect reading.restore(pages, fixes: longer) fails refusal
        and refusal.line_number == longer.count("\n")
      continue
    }

    (board, fixes) = (tried, longer)
  }

  expect board_of(reading.restore(pages, fixes: fixes)) == board
  expect fault_in(document, fixes: fixes) == none
}

test "splits alone change only the map, whatever was corrected before them" {
  seed = each(0..60)
  pages = source.read_pages(newsletter(seed, 5000))
  var rng = random.new(seed), board = board_of(reading.restore(pages)), fixes = ""
  for _ in 0..seed % 15 {
    var tried = copy board, longer = copy fixes
    tried.try_any(edit rng, edit longer) catch _ { continue }
    (board, fixes) = (tried, longer)
  }

  before = reading.restore(pages, fixes: fixes)
  for slip in board.slips() {
    for line in reverse slip.lines[1..] {
      if rng.chance(0.4) { fixes += "{name(slip)} splits at line {line}\n" }
    }
  }

  after = reading.restore(pages, fixes: fixes)
  expect after.blocks.size > before.blocks.size
  expect report.part(after, :text) == report.part(before, :text)
  expect report.part(after, :removed) == report.part(before, :removed)
}
