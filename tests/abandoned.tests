// What an abandoned pass says. test/uncaught.sh has the programs that don't catch one.
import positional { Abandoned, DuplicateKey, Memory }

data Offline { folder: Text }
type Trouble = timed_out | refused(Text)
type Apology { words: Text }

Apology is Shown {
  fn text(self) -> Text { "sorry, {@words}" }
}

fn expect_message<E: Shown + Copy + Owned>(reason: E, cleanup: List<Text>) {
  abandoned = Abandoned { reason, cleanup }
  logged: LogLine = "error: {abandoned}"
  expected: LogLine = "error: a pass was abandoned: {reason}"
  expect logged == expected and "error: {abandoned}" == Str(expected)
}

test "the message gives any reason as a log would, and nothing else" (
  words: Text,
  trouble: Trouble,
  cleanup: List<Text>,
) {
  expect_message(Offline { folder: words }, cleanup)
  expect_message(trouble, cleanup)
  expect_message(Apology { words }, cleanup)
  expect_message(DuplicateKey { name: words, key: 1 }, cleanup)
}

// Neither of these can be shown.
type Locked { attempts: Int }
unique type Texture { number: Int }

test "the reason is given even if the values can't be shown" {
  abandoned = Abandoned { reason: Offline { folder: "inbox" }, cleanup: [Texture { number: 7 }] }
  expect "{abandoned}" == `a pass was abandoned: Offline { folder: "inbox" }`
}

test "a reason and a value that can't be shown can still be caught" {
  var memory = Memory<Int, Int, Texture>.new(), is_caught = false
  _ = memory.run((edit pass) => {
    _ = pass.remember("texture", () => Texture { number: 7 })
    fail Locked { attempts: 3 }
  }) catch abandoned {
    expect abandoned.reason.attempts == 3
    expect abandoned.cleanup.map(texture => texture.number) == [7]
    is_caught = true
  }

  expect is_caught
}
