// The nail template, as one drawing and on pages.
import test_tabs { BrowserTab, css }
import ../rules/design { Design }
import ../rules/frame { Frame }
import ../rules/handouts
import ../rules/tiling { Paper }
import ../test_helpers/driving { click_all, open_with }
import ../test_helpers/following { attribute }
import ../test_helpers/samples { rectangle, two_rings }

with test_tabs

test "the template that's downloaded is of the frame that was chosen" {
  tab = open_with(two_rings())
  tab.click("Oval")
  tab.click("Pattern sheet")
  tab.click("Nail template")
  expect tab.downloads()[0].text()
    == handouts.nail_template(Frame { shape: :oval, nail_count: 48, size: 40 })
}

fn open_pages(frame: Frame, paper: Paper) -> BrowserTab {
  tab = open_with(Design { ..two_rings(), frame, tolerance: 50 })
  click_all(tab, ["Pattern sheet", "Template on pages", paper.label])
  tab
}

test "the pages follow the paper that's chosen, and closing them leads back to the sheet" {
  tab = open_pages(rectangle(48, 46, 100), :a4)
  expect tab.texts(css(".page-count")) == ["7 pages: the guide and 6 more"]
  tab.click("Letter")
  expect tab.texts(css(".page-count")) == ["9 pages: the guide and 8 more"]
  expect tab.texts(css(".template-page .name"))[3..5] == ["Row 2, column 1", "Row 2, column 3"]
  tab.press("escape")
  expect tab.count(css(".paged-template")) == 0 and tab.is_focused("Template on pages")
}

test "the pages have each nail and its number just as the single drawing does" {
  set_time_limit(120s)
  frame = each(rectangle(20, 120, 48), Frame { shape: :hexagon, size: 45, nail_count: 100 })
  tab = open_pages(frame, each(Paper.all))
  drawing = handouts.nail_template(frame).lines().filter(line => line.starts_with("<circle"))
  var shown = Set<Text>()
  for i in 1..=tab.count(css(".paper")) {
    page = ".paper:nth-child({i})"
    dots = List.filled_by(tab.count(css("{page} .dots circle")), k => {
      dot = "{page} .dots circle:nth-child({k + 1})"
      "<circle cx=\"{attribute(tab, dot, "cx")}\" cy=\"{attribute(tab, dot, "cy")}\""
    })

    for k, number in tab.texts(css("{page} .numbers text")) {
      transform = attribute(tab, "{page} .numbers text:nth-child({k + 1})", "transform")
      expect drawing.any(line => {
        line.ends_with("\"{transform}\">{number}</text>") and dots.any(dot => line.starts_with(dot))
      })

      shown.add(number)
    }
  }

  expect shown.size == frame.nail_count
}

// This goes by the browser's own measure of the type.
test "on paper, nothing covers a nail or its number, and no number leaves its page" {
  set_time_limit(120s)
  tab = open_pages(each(Frame {}, Frame { size: 20, nail_count: 120 }), :letter)
  tab.set_printing(true)
  pictures = tab.bounding_boxes(css(".template-page"))
  others = tab.bounding_boxes(css(".template-page :is(.cross, .cuts line, .legend)"))
  for box in tab.bounding_boxes(css(".dots circle, .numbers text")) {
    expect others.all(other => not other.overlaps(box))
    expect pictures.any(picture => {
      picture.x <= box.x
        and box.x + box.width <= picture.x + picture.width
        and picture.y <= box.y
        and box.y + box.height <= picture.y + picture.height
    })
  }
}

test "the guide comes first, maps the pages, and gives the board and two distances" {
  tab = open_pages(rectangle(60, 40, 200), :a4)
  expect tab.count(css(".paper:first-child .guide-page")) == 1
  names = tab.texts(css(".template-page .name")).map(name => name.replace(",", ""))
  expect names.size == 8 and tab.texts(css(".map text")).join(" ") == names.join(" ")
  expect tab.texts(css(".board-in-words")) == [
    "Rectangle, 60.0 cm wide and 40.0 cm high, with 200 nails numbered clockwise. "
      + "Nail 1 is at the top left corner. The corners are nails 1, 61, 101 and 161.",
  ]
  expect tab.texts(css(".checks li"))
    == ["Nail 1 to nail 101: 721.1 mm", "Nail 61 to nail 161: 721.1 mm"]
}
