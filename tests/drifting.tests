// What happens when a provided value changes in steps that each compare equal.
import positional { Memory, Pass }
import ./helpers { Broken, first_child }

type Gain { level: Int }

Gain is Equal {
  fn equals(self, other: Gain) -> Bool { (@level - other.level).abs() <= 1 }
}

// What happens once the provider has called the voice.
type Ending = finished | caught | abandoned

type Synth {
  memory: Memory<Int, Gain, Int> = Memory.new(),
  // The levels that the voice read, and those for which the provider was listed as updated.
  heard: List<Int> = [],
  updates: List<Int> = [],
}

fn voice(edit pass: Pass<Int, Gain, Int>, edit heard: List<Int>) {
  pass.memo("voice", Gain { level: 0 }, (edit inner) => {
    heard.push(inner.provided("gain")?.level else panic("the gain is provided"))
  })
}

fn Synth.play(edit self, level: Int, ending: Ending = :finished) {
  report = @memory.run((edit pass) => {
    pass.provide("gain", Gain { level }, (edit rack) => {
      voice(edit rack, edit @heard)
      if ending != :finished { fail Broken {} }
    }) catch broken {
      if ending == :abandoned { fail broken }
    }
  }) catch _ {
    return
  }

  provider = first_child(@memory, @memory.root)
  for change in report.changes {
    if change == :updated(provider) { @updates.push(level) }
  }
}

// What the voice would read now.
fn Synth.level(self) -> Int? {
  provider = first_child(@memory, @memory.root)
  @memory.provided(first_child(@memory, provider), "gain")?.level
}

fn played(levels: [Int]) -> Synth {
  var synth = Synth {}
  for level in levels { synth.play(level) }
  synth
}

test "a value that drifts counts as changed once it isn't equal to the one at its last change" {
  synth = played(List.filled_by(11, level => level))
  expect synth.heard == [0, 2, 4, 6, 8, 10] and synth.updates == [2, 4, 6, 8, 10]
}

test "a value that isn't equal to the one before is a change too, and drift is measured from it" {
  synth = played([0, 1, -1, -2, -3])
  expect synth.heard == [0, -1, -3] and synth.updates == [-1, -3]
}

test "an abandoned pass doesn't change what the next value is compared with" {
  var synth = played([0, 1])
  expect synth.level() == 1
  synth.play(2, :abandoned)
  expect synth.heard == [0, 2]
  synth.play(1)
  expect synth.heard == [0, 2]
  synth.play(2)
  expect synth.heard == [0, 2, 2] and synth.updates == [2]
}

test "a reader that ran between two changes may run early or late" {
  is_early = each(true, false)
  var synth = played([0])
  provider = first_child(synth.memory, synth.memory.root)
  synth.memory.invalidate(first_child(synth.memory, provider))
  levels: List<Int> = if is_early { [1, 2] } else { [1, 0, -1] }
  for level in levels { synth.play(level) }
  expect synth.heard == if is_early { [0, 1, 2] } else { [0, 1] }
}

type Step = Int where -3 <= it <= 3

test "however a value wanders, its reader was last given an equal one" (
  steps: List<(Step, Ending)>,
) {
  var synth = played([0]), level = 0, sounding = Gain { level: 0 }
  for (step, ending) in steps {
    given = Gain { level: level + step }
    is_needless = given == sounding and given == Gain { level }
    synth.heard.clear()
    synth.updates.clear()
    synth.play(given.level, ending)
    if is_needless { expect synth.heard == [] }
    if ending != :abandoned {
      level = given.level
      if synth.heard.last() is some(heard) { sounding = Gain { level: heard } }
      expect synth.updates == synth.heard
    }

    expect synth.level() == level and sounding == Gain { level }
  }
}
