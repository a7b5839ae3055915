// A mixer that's described from scratch on every pass. Each track remembers a voice, which has to
// be stopped when the track goes, and a volume, which its fader changes between passes.
import positional { GroupId, Memory, Pass, Place, Report, Slot }

// An input says which function a group runs and with what, so that it can be rerun alone.
type View = track(Text) | fader(Int, Slot)
type State = voice(Text) | volume(Int)
type Graph = Pass<Text, View, State>

fn mixer(edit pass: Graph, instruments: [Text]) {
  // This carries the package's proofs through the loop. Your own program doesn't need it.
  claim pass.follows(old pass)

  for name in instruments {
    pass.keyed_memo("track", name, :track(name), (edit inner) => track(edit inner, name))
  }
}

fn track(edit pass: Graph, instrument: Text) {
  _ = pass.remember("voice", () => start_voice(instrument))
  slot = pass.remember("volume", () => :volume(5))
  :volume(level) = pass.get(slot) else panic("a volume was remembered here")
  pass.memo("fader", :fader(level, slot), (edit _) => fader(level))
}

fn fader(level: Int) { Console.print("  draw a fader at {level}") }

fn resume(edit pass: Graph, view: View) {
  match view {
    :track(instrument) => track(edit pass, instrument)
    :fader(level, _) => fader(level)
  }
}

fn start_voice(instrument: Text) -> State {
  Console.print("  start {instrument}")
  :voice(instrument)
}

fn stop_voices(values: [State]) {
  for value in values {
    if value is :voice(instrument) { Console.print("  stop {instrument}") }
  }
}

// The titles stand for the nodes of a real audio engine, which is kept in step by the reports.
type Studio { memory: Memory<Text, View, State>, titles: Map<GroupId, Text> = Map() }

fn Studio.play(edit self, instruments: [Text]) {
  Console.print("Play {instruments.join(", ")}")
  report = @memory.run((edit pass) => mixer(edit pass, instruments)) catch abandoned {
    Console.print("  abandoned, since {abandoned.reason.key} is there twice")
    return stop_voices(abandoned.cleanup)
  }

  @apply(report)
}

fn Studio.turn_up_first_track(edit self) {
  Console.print("Turn up the first track")
  first_track = @memory.children(@memory.root)[0].id
  its_fader = @memory.children(first_track)[0].id
  some(:fader(level, slot)) = @memory.input(its_fader) else panic("a track has a fader")
  @memory.update(slot, (edit state) => state = :volume(level + 1))

  for group in @memory.invalid_groups() {
    report = @memory.rerun(group, (edit pass, view) => {
      resume(edit pass, view else panic("the root has no values, so it's never invalid"))
    })

    @apply(report else continue)
  }
}

fn Studio.apply(edit self, report: Report<Text, State>) {
  for change in report.changes {
    match change {
      :appeared(child, place) => {
        @titles[child.id] = child.key else "{@titles[place.parent]} {child.name}"
        Console.print("  add {@titles[child.id]}{@position(place)}")
      }

      :moved(group, place) => Console.print("  move {@titles[group]}{@position(place)}")
      :updated(group) => Console.print("  update {@titles[group]}")
      :vanished(group, _) => {
        Console.print("  remove {@titles[group]}")
        @titles.swap_remove(group)
      }
    }
  }

  stop_voices(report.cleanup)
}

fn Studio.position(self, place: Place) -> Text {
  if place.after is some(sibling) { " after {@titles[sibling]}" } else { "" }
}

fn main() {
  var studio = Studio { memory: Memory.new() }
  studio.play(["bass", "drums", "flute"])
  studio.turn_up_first_track()
  studio.play(["drums", "flute", "bass"])
  studio.play(["harp", "bass", "bass"])
  studio.play(["bass"])
  Console.print("Close")
  studio.apply(studio.memory.clear())
}
