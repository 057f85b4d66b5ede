import test_tabs { open_tab, wait }

with test_tabs

test "the keys work the controls" {
  tab = open_tab("/")
  for (key, label) in [
    ("2", "Stone"), ("3", "Brush"), ("4", "Melt"), ("1", "Dust"), ("f", "Hurry the days"),
    ("p", "Pause"), ("s", "Bring fresh snow"),
  ] {
    expect tab.attribute(label, "aria-pressed") == "false"
    tab.press(key)
    wait(100ms)
    expect tab.attribute(label, "aria-pressed") == "true"
  }

  // A storm can't come while time is stopped.
  expect tab.attribute("Pause", "aria-pressed") == "false"
}

test "a tool's or a toggle's key that's held down acts once" {
  tab = open_tab("/")
  command = keyboard[each(0..7)]
  tab.key_down(command.keys)
  for _ in 0..3 {
    wait(100ms)
    expect tab.attribute(command.label, "aria-pressed") == "true"
    tab.key_repeat(command.keys)
  }
}
