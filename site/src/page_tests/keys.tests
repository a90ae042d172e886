// The keyboard's shortcuts, on both screens.
import test_tabs { css }
import ../state/screens { drawing_commands, winding_commands }
import ../test_helpers/driving { arch, begin_drag, click_all, open_with }
import ../test_helpers/reading { saved_design, threads_drawn }
import ../test_helpers/samples { two_rings }

with test_tabs

test "a key deletes the selected curve, and keys undo and redo that" {
  tab = open_with(two_rings())
  key = each("backspace", "delete")
  tab.press(key)
  expect threads_drawn(tab) == 96
  tab.click("Curve 1")
  tab.press(key)
  expect threads_drawn(tab) == 48
  tab.press("ctrl+z")
  expect threads_drawn(tab) == 96
  tab.press("ctrl+shift+z")
  expect threads_drawn(tab) == 48
}

test "Escape or Undo drops a stroke that's under way, and nothing else" {
  tab = open_with(two_rings())
  tab.click("Delete curve 1")
  begin_drag(tab, arch())
  expect tab.count(css(".stroke")) == 1
  tab.press(each("escape", "ctrl+z"))
  expect tab.count(css(".stroke")) == 0
  tab.pointer_up()
  expect saved_design(tab) == two_rings().removing(0)
}

test "while winding, keys step through the list and can't change the design" {
  tab = open_with(two_rings())
  tab.click("Delete curve 1")
  tab.click("Get the steps")
  for key in ["b", "n", "n", "enter", "b", "ctrl+z"] { tab.press(key) }
  expect tab.is_visible("Jade, step 3 of 63")
}

test "the help lists the keys, and P plays the preview" {
  tab = open_with(two_rings())
  tab.click("How it works")
  expect tab.is_visible("Play or pause the preview")
  tab.click("Got it")
  tab.press("p")
  expect tab.is_visible("Pause")
}

test "Undo's key works while a slider has the focus" {
  tab = open_with(two_rings())
  tab.type("Size", "90")
  tab.press_in("Size", "ctrl+z")
  expect saved_design(tab) == two_rings()
}

test "holding N down takes one step" {
  tab = open_with(two_rings())
  tab.click("Get the steps")
  tab.key_down("n")
  for _ in 0..5 { tab.key_repeat("n") }
  expect tab.is_visible("Jade, step 2 of 122")
}

test "any key that's held down acts once, apart from Undo and Redo" {
  set_time_limit(120s)
  command = each(drawing_commands + winding_commands)
  tab = open_with(two_rings())
  click_all(tab, ["Oval", "Square", "Hexagon", "Circle", "Undo", "Undo", "Curve 1"])

  if winding_commands.has(command) { click_all(tab, ["Get the steps", "Next step", "Next step"]) }

  keys = command.keys.replace("mod", "ctrl")
  before = tab.screen()
  for key in keys.split('+') { tab.key_down(key) }
  once = tab.screen()
  tab.key_repeat(keys.cut_last('+').1 else keys)
  expect once != before
  expect (tab.screen() != once) == (command.id is :undo | :redo)
}
