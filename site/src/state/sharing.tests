import test_tabs
import ../rules/gallery { Example }
import ../test_helpers/driving { open_its_link_elsewhere, open_with }
import ../test_helpers/reading { saved_design, threads_drawn }
import ../test_helpers/samples { two_rings }

with test_tabs

test "a friend who opens the link sees the design, and a reload keeps their changes" {
  friend = open_its_link_elsewhere(open_with(two_rings()))
  expect saved_design(friend) == two_rings() and threads_drawn(friend) == 96
  friend.click("Delete curve 1")
  friend.reload()
  expect threads_drawn(friend) == 48 and not friend.is_visible("Open the shared design?")
}

test "a link asks before it replaces someone's own work" {
  tab = open_with(two_rings())
  address = "/#{link.pack(Example.heart.design())}"
  tab.visit(address)
  expect tab.is_visible("Open the shared design?")
  tab.click("Keep mine")
  expect saved_design(tab) == two_rings()
  tab.visit(address)
  tab.click("Open it")
  expect saved_design(tab) == Example.heart.design()
  tab.click("Undo")
  expect saved_design(tab) == two_rings()
}

test "a damaged link is explained, and changes nothing" {
  tab = open_with(two_rings())
  tab.visit("/#eyJmcmFt")
  expect tab.is_visible("That link doesn't hold a design. It may have been cut short.")
  expect saved_design(tab) == two_rings()
}
