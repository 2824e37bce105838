expect Toggle.read("ctrl-space")?.code == 0
expect Toggle.read("Ctrl-T")?.code == 20
expect Toggle.read("ctrl-\\")?.code == 28

test "a key that's needed for something else is refused" {
  expect Toggle.read(each("t", "ctrl-", "ctrl-1", "ctrl-tt", "ctrl-h", "ctrl-m", "ctrl-[")) is none
}

test "a key's name reads back" (toggle: Toggle) { expect Toggle.read("{toggle}") == toggle }
