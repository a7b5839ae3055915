// Runs long histories of passes, reruns and invalidations through the package and the model.
import positional { Change, DuplicateKey, GroupId, Memory, Pass, Place, Report, Slot }
import random { Rng }
import ./helpers { Broken }
import ./model { Model, fewest_moves, is_inside }
import ./script {
  Input, Item, Making, Section, Site, Token, Trace, add_keys, change_offers, change_showing,
  drift_offers, is_same, mutate, names, random_body, sparse_body,
}

type Ui = Pass<Int, Input, Token>

// Every id that a pass has handed out, even if it was abandoned. A slot is under its value's serial
// number.
type Seen { groups: Set<GroupId> = Set(), slots: Map<Int, Slot> = Map() }

fn play(edit pass: Ui, body: [Item], edit trace: Trace, edit seen: Seen) fails Broken {
  seen.groups.add(pass.current())
  for item in body {
    {
      match item {
        :throw => fail Broken {}
        :look(name) => trace.note_answer(pass.provided(name))
        :remember(site, making) | :change(site, making) => {
          slot = remember(edit pass, site, making, edit trace) catch Broken {} {
            if making == :escapes { fail Broken {} } else { continue }
          }

          if item is :change(_, _) { pass.update(slot, (edit token) => token.edits += 1) }
          trace.lines.push("saw {pass.get(slot)}")
          seen.slots[pass.get(slot).serial] = slot
        }

        :section(section) => {
          if section.showing != :open and section.site.key is some(key) {
            is_kept = pass.keep(section.site.name(), key)
            trace.lines.push("kept {is_kept}")
            if is_kept or section.showing == :keep_only { continue }
          }

          open(edit pass, section, (edit inner) => {
            trace.lines.push("ran {section.site}")
            play(edit inner, section.body, edit trace, edit seen)
          }) catch Broken {} {
            if not section.is_caught { fail Broken {} }
          }
        }
      }
    } catch DuplicateKey { .. } {
      trace.lines.push("duplicate")
    }
  }
}

fn remember(edit pass: Ui, site: Site, making: Making, edit trace: Trace) -> Slot {
  key = site.key else return pass.remember(site.name(), () => trace.make(making))
  pass.remember_keyed(site.name(), key, () => trace.make(making))
}

fn open(edit pass: Ui, section: Section, body: fn(edit Ui) fails Broken) {
  name = section.site.name()
  if section.offer is some(value) { return pass.provide(name, value, body) }
  match (section.site.key, section.input) {
    (none, none) => pass.group(name, body)
    (some(key), none) => pass.keyed(name, key, body)
    (none, some(input)) => pass.memo(name, input, body)
    (some(key), some(input)) => pass.keyed_memo(name, key, input, body)
  }
}

// A tree that's kept up to date from the reports alone, as a user's widgets would be.
type Mirror { children: Map<GroupId, List<GroupId>> }

fn Mirror.apply(edit self, change: Change<Int>) {
  match change {
    :vanished(group, parent) => {
      expect @children.swap_remove(group) == []
      @detach(group, parent)
    }

    :appeared(child, place) => {
      expect @children.put(child.id, []) is none
      @attach(child.id, place)
    }

    :moved(group, place) => {
      @detach(group, place.parent)
      @attach(group, place)
    }

    :updated(group) => expect @children.has(group)
  }
}

fn Mirror.detach(edit self, group: GroupId, parent: GroupId) {
  @children[parent].remove(@children[parent].find(group) else panic("it's in its parent"))
}

fn Mirror.attach(edit self, group: GroupId, place: Place) {
  edit siblings = @children[place.parent]
  after = place.after else return siblings.insert(0, group)
  siblings.insert((siblings.find(after) else panic("its sibling is there")) + 1, group)
}

type World {
  memory: Memory<Int, Input, Token>,
  mirror: Mirror,
  model: Model = Model {},
  // The id of each of the model's groups.
  ids: Map<Text, GroupId>,
  seen: Seen = Seen {},
  // The ids that have vanished, or that an abandoned pass made.
  dead: Set<GroupId> = Set(),
  made: Int = 0,
  cleaned: List<Int> = [],
}

fn World.new() -> World {
  memory = Memory<Int, Input, Token>.new()
  root = memory.root
  World {
    memory,
    mirror: Mirror { children: Map.of_pairs([(root, [])]) },
    ids: Map.of_pairs([("", root)]),
  }
}

fn World.run(edit self, path: Text, body: [Item]) {
  if not @model.can_run_alone(path) {
    expect @memory.rerun(@ids[path], (edit _, _) => panic("a refused body isn't called")) is none
    return
  }

  before = copy @model
  var expected = Trace { made: @made }, trace = Trace { made: @made }
  has_ended = @model.play(path, body, edit expected)
  outcome = @memory.rerun(@ids[path], (edit pass, input) => {
    expect is_same(input, before.groups[path].input)
    play(edit pass, body, edit trace, edit @seen)
  }) catch abandoned {
    // The model hasn't been put back yet, so it holds what the pass made.
    expect_children_first(abandoned.cleanup, @model)
    expect abandoned.cleanup == @model.cleanup_of(path).filter(token => token.serial > @made)
    @cleaned.extend(abandoned.cleanup.map(token => token.serial))
    none
  }

  expect trace == expected and (outcome is not none) == has_ended
  @made = trace.made
  if outcome is some(report) { @accept(report, before) } else { @model = before }
}

fn expect_children_first(cleanup: [Token], model: Model) {
  owners = model.owners()
  for later, token in cleanup {
    expect not cleanup[..later].any(earlier => is_inside(owners[token], owners[earlier]))
  }
}

fn World.accept(edit self, report: Report<Int, Token>, before: Model) {
  expect_children_first(report.cleanup, before)
  owners = before.owners()
  @cleaned.extend(report.cleanup.map(token => token.serial))
  for change in report.changes {
    @mirror.apply(change)
    if change is :appeared(child, place) { expect @memory.children(place.parent).has(child) }
  }

  for path, node in before.groups {
    id = @ids[path]
    now = @model.groups.get(path) else {
      inside = report.cleanup.filter(token => owners[token].starts_with(path))
      expect inside == before.cleanup_of(path)
      @dead.add(id)
      _ = @ids.swap_remove(path)
      continue
    }

    is_updated = now.input != node.input or now.version() != node.version()
    expect report.changes.count(change => change == :updated(id)) == Int(is_updated)
    moves = report.changes.count(change => change is :moved(_, place) and place.parent == id)
    expect moves == fewest_moves(node.children, now.children)
  }
}

fn World.compare_groups(edit self, path: Text) {
  id = @ids[path]
  node = copy @model.groups[path]
  children = @memory.children(id).map(child => child.id)
  expect is_same(@memory.input(id), node.input)
  for name in names {
    expect is_same(@memory.provided(id, name), @model.answer(path, name).value)
  }

  expect children.size == node.children.size and children == @mirror.children[id]
  for at, child in node.children {
    expect @ids.get_or_insert(child, children[at]) == children[at]
    expect @memory.parent(children[at]) == id
    @compare_groups(child)
  }
}

fn World.compare(edit self) {
  @compare_groups("")
  expect @mirror.children.size == @model.groups.size
  @dead.add_all(@seen.groups.difference(Set.of(@ids.values())))
  expect not @dead.any(id => @memory.has(id))
  expect @dead.all(id => names.all(name => @memory.provided(id, name) is none))
  expect @model.has_same_answers("")
  expect @memory.invalid_groups() == @model.outermost_invalid().map(path => @ids[path])

  // Each value that was ever made is either still held, or has been cleaned up once.
  for _, held in @model.values {
    expect @memory.get(@seen.slots[held.token.serial]) == held.token
  }

  for serial in @cleaned { expect @memory.get(@seen.slots[serial]) is none }
  expect Set.of(@cleaned).size == @cleaned.size and @cleaned.size + @model.values.size == @made
}

// Reruns each group that's listed as invalid. None is refused, and nothing is left invalid unless
// one of them is abandoned.
fn World.settle(edit self) {
  var have_all_ended = true
  for id in @memory.invalid_groups() {
    path = @ids.keys().first_where(path => @ids[path] == id) else panic("a listed group is there")
    expect @model.can_run_alone(path)
    @run(path, copy @model.groups[path].body)
    @compare()
    if @model.invalid.has(path) { have_all_ended = false }
  }

  expect @memory.invalid_groups().is_empty() == have_all_ended
}

fn World.step(edit self, edit rng: Rng, edit scene: List<Item>) {
  path = @model.groups.key_at(rng.below(@model.groups.size))
  match rng.below(12) {
    0 | 1 => {
      expect @memory.invalidate(@ids[path])
      @model.invalidate(path)
    }

    2 if not @model.values.is_empty() => {
      edit held = @model.values.value_at(rng.below(@model.values.size))
      held.token.edits += 1
      expect @memory.update(@seen.slots[held.token.serial], (edit token) => token.edits += 1)
      @model.invalidate(copy held.owner)
    }

    3 | 4 => {
      top = if rng.below(2) == 0 { @model.outermost_invalid().last() else path } else { path }
      var body = copy @model.groups[top].body
      mutate(edit body, edit rng, 1)
      @run(top, if rng.below(5) == 0 { body + [:throw] } else { body })
    }

    5 => @run("", scene + [:throw])
    6 => @settle()
    7 | 8 => {
      change_offers(edit scene, edit rng)
      @run("", scene)
    }

    9 => {
      var body = copy @model.groups[path].body
      change_offers(edit body, edit rng)
      @run(path, if rng.below(3) == 0 { body + [:throw] } else { body })
    }

    else => {
      for _ in 0..rng.below(4) { mutate(edit scene, edit rng, 3) }
      @run("", scene)
    }
  }
}

fn play_history(seed: u32, has_keeps: Bool = false) {
  var rng = random.new(seed), world = World.new()
  var scene = random_body(edit rng, 3)
  for _ in 0..66 {
    if has_keeps { change_showing(edit scene, edit rng) }
    world.step(edit rng, edit scene)
    world.compare()
  }

  expect world.memory.clear().cleanup.size == world.model.values.size
}

test "the package agrees with the model after every step" (seed: u32) { play_history(seed) }

test "a history whose settling makes new groups agrees with the model" { play_history(33231731) }

test "the package agrees with the model when children are kept" (seed: u32) {
  play_history(seed, has_keeps: true)
}

// In a busy history most groups run anyway. Here inputs never change and reads are few, so a read
// that's wrongly kept or forgotten decides what runs.
test "the package agrees with the model when only reads and providers change" (seed: u32) {
  var rng = random.new(seed), world = World.new()
  world.run("", sparse_body(edit rng, 5))
  for _ in 0..60 {
    world.compare()
    path = if rng.below(2) == 0 {
      ""
    } else {
      world.model.groups.key_at(rng.below(world.model.groups.size))
    }

    var body = copy world.model.groups[path].body
    change_offers(edit body, edit rng)
    if path != "" and rng.below(2) == 0 { body = sparse_body(edit rng, 2) }
    world.run(path, body)
  }

  world.compare()
}

// Here a keep's answer mostly hangs on one read or one invalidation, far inside the child.
test "the package agrees with the model on which children can be kept" (seed: u32) {
  var rng = random.new(seed), world = World.new()
  var scene = sparse_body(edit rng, 5)
  add_keys(edit scene, edit rng)
  for _ in 0..40 {
    change_showing(edit scene, edit rng)
    if rng.below(2) == 0 { change_offers(edit scene, edit rng) }
    world.run("", scene)
    world.compare()

    path = world.model.groups.key_at(rng.below(world.model.groups.size))
    world.memory.invalidate(world.ids[path])
    world.model.invalidate(path)
    if rng.below(3) == 0 { world.settle() }
  }
}

// Here most steps are too small to count alone, so what runs hangs on each provider's last change.
test "the package agrees with the model when provided values drift" (seed: u32) {
  var rng = random.new(seed), world = World.new()
  world.model.has_tolerance = true
  var scene = sparse_body(edit rng, 5)
  add_keys(edit scene, edit rng)
  world.run("", scene)
  world.compare()
  for _ in 0..40 {
    other = world.model.groups.key_at(rng.below(world.model.groups.size))
    path = if rng.below(3) == 0 { other } else { "" }
    var body = copy world.model.groups[path].body
    change_showing(edit body, edit rng)
    drift_offers(edit body, edit rng)
    world.run(path, if rng.below(5) == 0 { body + [:throw] } else { body })
    world.compare()
  }
}
