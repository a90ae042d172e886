// A link holds a whole design.
import test_tabs
import ../rules/design { Design }
import ../rules/gallery { Example }
import ../rules/link
import ../test_helpers/driving { open_its_link_elsewhere, open_with }
import ../test_helpers/following { printed_list }
import ../test_helpers/reading { saved_design, threads_drawn }
import ../test_helpers/samples { rectangle, two_rings }

with test_tabs

test "a friend who opens the link sees the design, and a reload keeps their changes" {
  friend = open_its_link_elsewhere(open_with(two_rings()))
  expect saved_design(friend) == two_rings() and threads_drawn(friend) == 96
  friend.click("Delete curve 1")
  friend.reload()
  expect threads_drawn(friend) == 48 and not friend.is_visible("Open the shared design?")
}

test "a link asks before it replaces someone's own work" {
  tab = open_with(two_rings())
  address = "/#{link.pack(Example.heart.design())}"
  tab.visit(address)
  expect tab.is_visible("Open the shared design?")
  tab.click("Keep mine")
  expect saved_design(tab) == two_rings()
  tab.visit(address)
  tab.click("Open it")
  expect saved_design(tab) == Example.heart.design()
  tab.click("Undo")
  expect saved_design(tab) == two_rings()
}

test "a damaged link is explained, and changes nothing" {
  tab = open_with(two_rings())
  tab.visit("/#eyJmcmFt")
  expect tab.is_visible("That link doesn't hold a design. It may have been cut short.")
  expect saved_design(tab) == two_rings()
}

test "a rectangle's link opens as the same design, with the same steps" {
  set_time_limit(120s)
  tab = open_with(Design { ..two_rings(), frame: rectangle(60, 40, 200) })
  expect tab.is_visible("A nail every 10.0 mm")
  other = open_its_link_elsewhere(tab)
  expect saved_design(other) == saved_design(tab) and printed_list(other) == printed_list(tab)
}
