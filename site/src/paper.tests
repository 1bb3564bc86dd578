import test_tabs { BrowserTab, css, open_tab, wait }
import ./curves { Vec, vec }
import ./artist

with test_tabs

fn in_window(width: Int, height: Int) -> BrowserTab {
  tab = open_tab("/")
  tab.resize(width, height)
  tab
}

fn zoom_in(tab: BrowserTab) {
  tab.click("Zoom in")
  wait(1s)
}

// The frame's size, and the sheet's top left and bottom right corners, in pixels from the frame's.
data Framing { frame: Vec, low: Vec, high: Vec }

fn Framing.new(tab: BrowserTab) -> Framing {
  (frame, sheet) = (tab.bounding_box(css(".zoomable-frame")), tab.bounding_box(css("#paper")))
  low = vec(sheet.x - frame.x, sheet.y - frame.y)
  Framing { frame: vec(frame.width, frame.height), low, high: low + vec(sheet.width, sheet.height) }
}

// The point of the sheet that's in the middle of the frame.
fn Framing.middle(self) -> Vec { (@frame / 2.0 - @low) * (12_000.0 / (@high.x - @low.x)) }

test "on a phone on its side, zooming in keeps the middle of the sheet in view" {
  tab = in_window(844, 390)
  for _ in 0..3 { zoom_in(tab) }
  expect curves.distance(Framing(tab).middle(), vec(6000.0, 4000.0)) < 30.0
}

// Across and down, the sheet covers its frame or is in the middle of it, and it isn't stretched.
fn Framing.is_right(self) -> Bool {
  (size, beyond) = (@high - @low, @frame - @high)
  size.x.is_near(1.5 * size.y, 1.0)
    and [(@low.x, beyond.x), (@low.y, beyond.y)].all(((before, after)) => {
      max(before, after) < 1.0 or before.is_near(after, 2.0)
    })
}

const windows = [
  (1366, 650), (1920, 950), (1440, 790), (844, 390), (390, 800), (2560, 500), (1000, 1400),
]

test "in any window, the sheet covers its frame or is in the middle, and zooming keeps the middle" {
  set_time_limit(120s)
  (width, height) = each(windows)
  tab = in_window(width, height)
  whole = Framing(tab)
  expect whole.is_right() and min(whole.low.x, whole.low.y).is_near(0.0, 1.0)
  for _ in 0..3 {
    zoom_in(tab)
    expect Framing(tab).is_right()
    expect curves.distance(Framing(tab).middle(), vec(6000.0, 4000.0)) < 30.0
  }
}

// The points are in the frame's pixels.
fn drag_in_frame(tab: BrowserTab, from: Vec, to: Vec) {
  tab.point_at(css(".zoomable-frame"), from.x, from.y)
  tab.pointer_down()
  tab.point_at(css(".zoomable-frame"), to.x, to.y)
  wait(200ms)
  tab.pointer_up()
}

test "in any window, moving stops with a corner of the sheet in the frame's, and ink lands under the pen" {
  set_time_limit(120s)
  (width, height) = each(windows)
  tab = in_window(width, height)
  for _ in 0..3 { zoom_in(tab) }
  frame = Framing(tab).frame
  for (from, to, drags) in [(0.7, 0.1, 6), (0.1, 0.9, 8)] {
    tab.click("Move the sheet")
    for _ in 0..drags { drag_in_frame(tab, frame * from, frame * to) }
    moved = Framing(tab)
    expect (if from < to { moved.low } else { moved.high - frame }).length() < 2.0

    tab.click("Pen")
    drag_in_frame(tab, frame * 0.4, frame * 0.6)
    inked = artist.middles_in(tab, ".ink").last() else panic("no ink")
    expect curves.distance(inked, moved.middle()) < 15.0
  }
}

test "a sheet that was zoomed and moved still fits its frame once the phone has been turned" {
  (before, after) = each(((390, 800), (844, 390)), ((844, 390), (390, 800)))
  tab = in_window(before.0, before.1)
  for _ in 0..each(1, 3) { zoom_in(tab) }
  tab.click("Move the sheet")
  frame = Framing(tab).frame
  for _ in 0..4 { drag_in_frame(tab, frame * 0.1, frame * 0.9) }
  tab.resize(after.0, after.1)
  wait(1s)
  expect Framing(tab).is_right()
}
