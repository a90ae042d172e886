import test_tabs { css, open_tab }
import ../test_helpers/following { attribute, nails_drawn, printed_list }

test "a thumbnail has just the threads that its example lists" with test_tabs {
  set_time_limit(120s)
  tab = open_tab("/")
  button = ".examples button:nth-child({each(1..=Example.all.size)})"
  var shown = Set<Text>()
  for i in 1..=tab.count(css("{button} path")) {
    fan = "{button} path:nth-of-type({i})"
    (paint, lines) = (attribute(tab, fan, "stroke"), attribute(tab, fan, "d"))
    for line in lines.split('M').list()[1..] {
      shown.add("{paint} {line.split('L').list().sorted().join(" to ")}")
    }
  }

  tab.click(css(button))
  nails = nails_drawn(tab, ".board").map(nail => "{nail.x} {nail.y}")
  listed = printed_list(tab).filter(move => move.way == "across")
  expect shown.size == listed.size
  for move in listed {
    ends: List<Text> = [nails[move.from - 1], nails[move.to - 1]]
    expect shown.has("{move.color.paint} {ends.sorted().join(" to ")}")
  }
}
