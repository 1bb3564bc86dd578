import test_tabs { BrowserTab, css, open_tab, wait }
import ./curves { Vec, vec }

with test_tabs

fn in_window(width: Int, height: Int) -> BrowserTab {
  tab = open_tab("/")
  tab.resize(width, height)
  tab
}

fn zoom_in(tab: BrowserTab) {
  tab.click("Zoom in")
  wait(1s)
}

// The frame's size, and the sheet's top left and bottom right corners, in pixels from the frame's.
data Framing { frame: Vec, low: Vec, high: Vec }

fn Framing.new(tab: BrowserTab) -> Framing {
  (frame, sheet) = (tab.bounding_box(css(".zoomable-frame")), tab.bounding_box(css("#paper")))
  low = vec(sheet.x - frame.x, sheet.y - frame.y)
  Framing { frame: vec(frame.width, frame.height), low, high: low + vec(sheet.width, sheet.height) }
}

// The point of the sheet that's in the middle of the frame.
fn Framing.middle(self) -> Vec { (@frame / 2.0 - @low) * (12_000.0 / (@high.x - @low.x)) }

test "on a phone on its side, zooming in keeps the middle of the sheet in view" {
  tab = in_window(844, 390)
  for _ in 0..3 { zoom_in(tab) }
  expect curves.distance(Framing(tab).middle(), vec(6000.0, 4000.0)) < 30.0
}
