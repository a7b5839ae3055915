// What an abandoned pass says. test/uncaught.sh has the programs that don't catch one.
import positional { Memory }

// Neither of these can be shown.
type Locked { attempts: Int }
unique type Texture { number: Int }

test "a reason and a value that can't be shown can still be caught" {
  var memory = Memory<Int, Int, Texture>.new(), is_caught = false
  _ = memory.run((edit pass) => {
    _ = pass.remember("texture", () => Texture { number: 7 })
    fail Locked { attempts: 3 }
  }) catch abandoned {
    expect abandoned.reason.attempts == 3
    expect abandoned.cleanup.map(texture => texture.number) == [7]
    is_caught = true
  }

  expect is_caught
}
