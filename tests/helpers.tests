// Short ways for a test to write its inputs and read its answers.

import prefixset { Problem }

// Returns the message that a call is refused with.
pub fn message<T>(call: fn() -> T fails Problem) -> Text {
  _ = call() catch problem { return "{problem}" }
  panic("the call wasn't refused")
}
