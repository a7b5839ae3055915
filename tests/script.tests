// Scripts of calls, which the package and the model both run.
import random { Rng }
import ./helpers { Broken }

// A remembered value. No two have the same serial number.
pub data Token { serial: Int, edits: Int = 0 }

pub data Site { is_left: Bool, key: Int? }

// Two sets are equal in any order, so inputs can be equal without being the same. Levels have a
// tolerance, and are 0 unless `drift_offers` moves them.
pub type Input { numbers: Set<Int> = Set(), level: Int = 0 }

pub Input is Equal {
  fn equals(self, other: Input) -> Bool {
    @numbers == other.numbers and (@level - other.level).abs() <= 1
  }
}

fn Input.exactly(self) -> Text { "{@numbers.keys()} at {@level}" }

// One that has an offer is opened as a provider, whatever its input is. It has no key.
pub data Section {
  site: Site,
  input: Input?,
  offer: Input?,
  is_caught: Bool,
  body: List<Item>,
  showing: Showing = :open,
}

// Whether a keyed section is kept, and whether it's opened if the answer is no.
pub type Showing = open | keep_or_open | keep_only

// What `make` does if it's called.
pub type Making = works | is_caught | escapes

pub type Item =
  | section(Section)
  | remember(Site, Making)
  | change(Site, Making)
  | look(Text)
  | throw

// What a script's calls saw, and the source of serial numbers.
pub data Trace { lines: List<Text> = [], made: Int = 0 }

pub fn Site.name(self) -> Str {
  if @is_left { "left" } else { "right" }
}

pub const names: List<Text> = ["left", "right"]

pub fn Trace.note_answer(edit self, answer: Input?) {
  @lines.push("read {answer?.exactly() else "none"}")
}

pub fn Trace.make(edit self, making: Making) -> Token fails Broken {
  if making != :works {
    @lines.push("couldn't make")
    fail Broken {}
  }

  @made += 1
  Token { serial: @made }
}

fn random_site(edit rng: Rng) -> Site {
  Site { is_left: rng.below(2) == 0, key: if rng.below(2) == 0 { rng.below(5) } else { none } }
}

pub fn is_same(input: Input?, other: Input?) -> Bool { input?.exactly() == other?.exactly() }

fn random_input(edit rng: Rng) -> Input? {
  if rng.below(4) == 0 { return none }
  var numbers: List<Int> = [rng.below(2), 2, 3]
  rng.shuffle(edit numbers)
  Input { numbers: Set.of(numbers) }
}

fn random_offer(edit rng: Rng, site: Site) -> Input? {
  if site.key is none and rng.below(2) == 0 { random_input(edit rng) } else { none }
}

fn random_making(edit rng: Rng) -> Making {
  match rng.below(16) {
    0 => :escapes
    1..=4 => :is_caught
    else => :works
  }
}

pub fn random_body(edit rng: Rng, depth: Int) -> List<Item> {
  List.filled_by(rng.below(7), _ => random_item(edit rng, depth))
}

fn random_item(edit rng: Rng, depth: Int) -> Item {
  site = random_site(edit rng)
  roll = rng.below(72)
  if roll >= 60 { return :look(site.name()) }
  if roll == 0 { return :throw }
  if roll < 8 { return :change(site, random_making(edit rng)) }
  if roll < 20 or depth <= 0 { return :remember(site, random_making(edit rng)) }
  input = random_input(edit rng)
  :section(Section {
    site,
    input,
    offer: random_offer(edit rng, site),
    is_caught: rng.below(4) > 0,
    body: random_body(edit rng, depth - 1),
  })
}

// Makes a small change, so that most of one pass matches the last.
pub fn mutate(edit body: List<Item>, edit rng: Rng, depth: Int) {
  roll = rng.below(10)
  if body.is_empty() or roll < 2 {
    body.insert(rng.below(body.size + 1), random_item(edit rng, depth))
    return
  }

  at = rng.below(body.size)
  if roll == 2 {
    rng.shuffle(edit body)
  } else if roll == 3 or body[at] is :throw {
    body.remove(at)
  } else if edit body[at] is :section(section) {
    if rng.below(2) == 0 { section.input = random_input(edit rng) }
    if rng.below(2) == 0 { section.offer = random_offer(edit rng, section.site) }
    mutate(edit section.body, edit rng, depth - 1)
  } else if edit body[at] is :remember(_, making) {
    making = random_making(edit rng)
  }
}

// Changes only what's provided, so that any group that runs does so for what it reads.
pub fn change_offers(edit body: List<Item>, edit rng: Rng) {
  for edit item in body {
    if edit item is :section(section) {
      if rng.below(3) == 0 { section.offer = random_offer(edit rng, section.site) }
      change_offers(edit section.body, edit rng)
    }
  }
}

// Moves each provided value a little, and seldom by more than its tolerance.
pub fn drift_offers(edit body: List<Item>, edit rng: Rng) {
  for edit item in body {
    if edit item is :section(section) {
      reach = if rng.below(8) == 0 { 2 } else { 1 }
      if edit section.offer is some(value) { value.level += rng.below(2 * reach + 1) - reach }
      drift_offers(edit section.body, edit rng)
    }
  }
}

// Hides some keyed sections, and shows others again.
pub fn change_showing(edit body: List<Item>, edit rng: Rng) {
  for edit item in body {
    if edit item is :section(section) {
      if section.site.key is not none and rng.below(3) == 0 {
        section.showing = match rng.below(8) {
          0 => :keep_only
          1..=4 => :keep_or_open
          else => :open
        }
      }

      change_showing(edit section.body, edit rng)
    }
  }
}

// Gives a key to about half of the sections that aren't providers, so that they can be kept.
pub fn add_keys(edit body: List<Item>, edit rng: Rng) {
  for at, edit item in body {
    if edit item is :section(section) {
      if section.offer is none and rng.below(2) == 0 {
        section.site.key = at
        if rng.below(2) == 0 { section.input = none }
      }

      add_keys(edit section.body, edit rng)
    }
  }
}

// A narrow tree of unkeyed groups that have the same input, or are providers, and seldom read.
pub fn sparse_body(edit rng: Rng, depth: Int) -> List<Item> {
  List.filled_by(1 + rng.below(2), _ => {
    site = Site { is_left: rng.below(2) == 0, key: none }
    if depth == 0 or rng.below(12) == 0 { return :look(site.name()) }
    :section(Section {
      site,
      input: Input {},
      offer: random_offer(edit rng, site),
      is_caught: true,
      body: if depth == 1 and rng.below(2) == 0 { [] } else { sparse_body(edit rng, depth - 1) },
    })
  })
}
