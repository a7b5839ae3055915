// A slow, plain memory, written from the rules in NOTES.md and README.md. It calls nothing of the
// package's.
//
// A group or a value is known by its path, which has its parent's path as a prefix.
import ./script { Input, Item, Site, Token, Trace }

pub data Provider {
  name: Text,
  value: Input,
  // The value that it started with, and then the one at each change.
  history: List<Input>,
}

// What a read got, and how long its provider's history was.
pub data Answer { value: Input?, version: Size? }

pub data Node {
  parent: Text,
  // How many groups appeared before this one.
  born: Int = 0,
  input: Input? = none,
  offer: Provider? = none,
  // The answer to each name that the group read when it last ran.
  answers: Map<Text, Answer> = Map(),
  children: List<Text> = [],
  values: List<Text> = [],
  body: List<Item> = [],
}

pub data Held { owner: Text, token: Token }

pub data Model {
  groups: Map<Text, Node> = Map.of_pairs([("", Node { parent: "" })]),
  values: Map<Text, Held> = Map(),
  invalid: Set<Text> = Set(),
  // The groups that have been invalidated since they last ran, with an input or without one.
  waiting: Set<Text> = Set(),
  births: Int = 0,
  // With a tolerance, a reader runs for each change of its provider's. The rules don't say exactly
  // when it runs if that starts or stops, so such a history mustn't do that.
  has_tolerance: Bool = false,
}

// Adds a call's path to those that its group has used. Returns none for a key that's used twice.
fn next_path(parent: Text, site: Site, edit used: List<Text>) -> Text? {
  stem = "{parent}{site.name()}"
  path = if site.key is some(key) {
    "{stem}={key}/"
  } else {
    "{stem}#{used.count(earlier => earlier.starts_with("{stem}#"))}/"
  }

  if used.has(path) { return none }
  used.push(path)
  path
}

// Returns false if the body failed. The caller puts a copy back if that abandons the pass.
pub fn Model.play(edit self, path: Text, body: [Item], edit trace: Trace) -> Bool {
  var children = List<Text>(), values = List<Text>(), has_failed = false
  @groups[path].answers.clear()
  for item in body {
    match item {
      :throw => has_failed = true
      :look(name) => {
        answer = @answer(path, name)
        trace.note_answer(answer.value)
        @groups[path].answers[name] = answer
      }

      :remember(site, making) | :change(site, making) => {
        at = next_path(path, site, edit values) else {
          trace.lines.push("duplicate")
          continue
        }

        if not @values.has(at) {
          token = trace.make(making) catch _ {
            // A key can be tried again, but a call with no key still counts toward the order.
            if site.key is not none { _ = values.pop() }
            has_failed = making == :escapes
            if has_failed { break } else { continue }
          }

          @values[at] = Held { owner: path, token }
        }

        edit held = @values[at]
        if item is :change(_, _) { held.token.edits += 1 }
        trace.lines.push("saw {held.token}")
      }

      :section(section) => {
        at = next_path(path, section.site, edit children) else {
          trace.lines.push("duplicate")
          continue
        }

        if section.showing != :open {
          is_kept = @can_keep(at)
          trace.lines.push("kept {is_kept}")
          if is_kept { continue }
          if section.showing == :keep_only {
            _ = children.pop()
            continue
          }
        }

        input = if section.offer is none { section.input } else { none }
        is_unchanged = input is not none and @groups.get(at)?.input == input
        is_valid = not @invalid.any(other => other.starts_with(at))
        if is_unchanged and is_valid and @has_same_answers(at) { continue }
        trace.lines.push("ran {section.site}")
        if not @groups.has(at) {
          @births += 1
          @groups[at] = Node { parent: path, born: @births }
        }

        @groups[at].provide(section.site.name(), section.offer)
        has_ended = @play(at, section.body, edit trace)
        @groups[at].input = if has_ended { input } else { none }
        has_failed = not has_ended and not section.is_caught
      }
    }

    if has_failed { break }
  }

  for child in copy @groups[path].children {
    if not children.has(child) { @forget(child) }
  }

  @values.retain((at, held) => held.owner != path or values.has(at))
  @groups[path].children = children
  @groups[path].values = values
  @groups[path].body = copy body
  _ = @invalid.swap_remove(path)
  _ = @waiting.swap_remove(path)
  not has_failed
}

fn Model.can_keep(self, path: Text) -> Bool {
  @groups.has(path) and not @waiting.any(at => at.starts_with(path)) and @has_same_answers(path)
}

fn Node.provide(edit self, name: Str, offer: Input?) {
  last = @offer.take()
  value = offer else return
  var provider = last else Provider { name, value, history: [value] }
  if value != provider.value or value != provider.history.last() { provider.history.push(value) }
  @offer = Provider { ..provider, value }
}

pub fn Node.version(self) -> Size? { @offer?.history.size }

pub fn Model.answer(self, path: Text, name: Str) -> Answer {
  node = @groups[path]
  if node.offer is some(provider) and provider.name == name {
    return Answer { value: provider.value, version: node.version() }
  }

  if path == "" { Answer { value: none, version: none } } else { @answer(node.parent, name) }
}

// Whether nothing has changed that a group, or any inside it, last read.
pub fn Model.has_same_answers(self, path: Text) -> Bool {
  @groups.all((at, node) => {
    not at.starts_with(path) or node.answers.all((name, got) => {
      now = @answer(at, name)
      if @has_tolerance { got.version == now.version } else { got.value == now.value }
    })
  })
}

fn Model.forget(edit self, path: Text) {
  @groups.retain((at, _) => not at.starts_with(path))
  @values.retain((_, held) => not held.owner.starts_with(path))
  @invalid.retain(at => not at.starts_with(path))
  @waiting.retain(at => not at.starts_with(path))
}

// Returns the values in a group, in the order that they're cleaned up if it vanishes.
pub fn Model.cleanup_of(self, path: Text) -> List<Token> {
  node = @groups[path]
  node.children.reversed().flat_map(child => @cleanup_of(child))
    + node.values.reversed().filter_map(at => @values.get(at)?.token)
}

pub fn Model.owners(self) -> Map<Token, Text> {
  Map.of(@values.values(), held => (held.token, held.owner))
}

pub fn Model.can_run_alone(self, path: Text) -> Bool {
  path == "" or @groups[path].input is not none
}

pub fn Model.invalidate(edit self, path: Text) {
  @waiting.add(path)
  if @can_run_alone(path) { @invalid.add(path) } else { @invalidate(@groups[path].parent) }
}

pub fn Model.outermost_invalid(self) -> List<Text> {
  outermost = @invalid.keys().filter(path => not @invalid.any(other => is_inside(path, other)))
  outermost.sorted_by(path => @groups[path].born)
}

pub fn is_inside(path: Text, other: Text) -> Bool { path != other and path.starts_with(other) }

// Each sibling that's in both lists has to move, apart from a longest common subsequence.
pub fn fewest_moves<T: Equal>(before: [T], after: [T]) -> Int {
  var longest = List.filled(before.size + 1, List.filled(after.size + 1, 0))
  for i, earlier in before {
    for j, later in after {
      longest[i + 1][j + 1] =
        max(longest[i][j] + Int(earlier == later), max(longest[i][j + 1], longest[i + 1][j]))
    }
  }

  after.count(sibling => before.has(sibling)) - longest[before.size][after.size]
}
