// Helpers for page tests, which draw as a person would and read back what the sheet shows.
import test_tabs { BrowserTab, css, open_blank_tab, open_tab }
import ./answers
import ./curves { Vec, vec }
import ./doodles { Doodle, level, marks }
import ./stroke { Stroke }

pub fn blank_sheet() -> BrowserTab {
  tab = open_tab("/")
  tab.click("Blank")
  tab
}

// Its screen is 800 tall.
pub fn blank_sheet_on_a_phone(width: Int = 390) -> BrowserTab {
  tab = open_blank_tab()
  tab.add_touch_screen()
  tab.resize(width, 800)
  tab.visit("/")
  tab.tap("Blank")
  tab
}

pub fn put_down(tab: BrowserTab, curve: [Vec]) {
  tab.point_at(css("#paper"), curve[0].x, curve[0].y)
  tab.pointer_down()
  for point in curve[1..] { tab.point_at(css("#paper"), point.x, point.y) }
}

pub fn drag(tab: BrowserTab, curve: [Vec]) {
  put_down(tab, curve)
  tab.pointer_up()
}

pub fn drag_a_finger(tab: BrowserTab, curve: [Vec]) {
  tab.finger_down(css("#paper"), curve[0].x, curve[0].y)
  for point in curve[1..] { tab.finger_move(css("#paper"), point.x, point.y) }
  tab.finger_up()
}

// The path data of each mark in a layer, such as ".ink".
pub fn paths_in(tab: BrowserTab, layer: Str) -> List<Text> {
  List.filled_by(tab.count(css("{layer} > .mark")), i => {
    tab.attribute(css("{layer} > .mark:nth-child({i + 1})"), "d") else panic("a mark has no path")
  })
}

// The top left and bottom right corners of the box round a path.
fn corners_of(path: Str) -> (Vec, Vec) {
  var low = vec(1e9, 1e9), high = vec(-1e9, -1e9)
  for pair in path[1..path.size - 1].split(' ') {
    numbers = pair.split(',').list().map(number => number.to_float() else panic("not a number"))
    low = low.min(vec(numbers[0], numbers[1]))
    high = high.max(vec(numbers[0], numbers[1]))
  }

  (low, high)
}

pub fn boxes_in(tab: BrowserTab, layer: Str) -> List<(Vec, Vec)> {
  paths_in(tab, layer).map(path => corners_of(path))
}

pub fn middles_in(tab: BrowserTab, layer: Str) -> List<Vec> {
  boxes_in(tab, layer).map(((low, high)) => (low + high) / 2.0)
}

// The middle of each mark in a layer, to the nearest hundred.
pub fn places_in(tab: BrowserTab, layer: Str) -> List<(Int, Int)> {
  middles_in(tab, layer).map(middle => {
    hundreds = (middle / 100.0).map(F64.round)
    (hundreds.x.to_int_clamped() * 100, hundreds.y.to_int_clamped() * 100)
  })
}

// The guesses then begin at x = 2200, and come every 400.
pub fn draw_three_scales(tab: BrowserTab) {
  for x in [1000.0, 1400.0, 1800.0] { drag(tab, Doodle.scale.at(x, 1000.0)) }
}

// The places of that row, from one x to another.
pub fn row(from: Int, to: Int) -> List<(Int, Int)> {
  List.filled_by((to - from) / 400 + 1, i => (from + 400 * i, 1000))
}

pub fn draw(tab: BrowserTab, strokes: [Stroke]) {
  for stroke in strokes { drag(tab, stroke.curve()) }
}

// Escape is pressed first, so that the strokes can't be taken for sweeps.
pub fn draw_afresh(tab: BrowserTab, strokes: [Stroke]) {
  tab.press("escape")
  draw(tab, strokes)
}

// A circle with enough points that it keeps its width when it's smoothed.
pub fn circle(x: F64, y: F64 = 2000.0, across: F64 = 300.0) -> List<Vec> {
  List.filled_by(25, i => vec(x, y) + curves.toward((15.0 * F64(i)).to_radians()) * (across / 2.0))
}

pub fn draw_the_rings(tab: BrowserTab) {
  for x in [1000.0, 1500.0, 2000.0] { drag(tab, circle(x)) }
}

pub fn with_the_rings() -> BrowserTab {
  tab = blank_sheet()
  draw_the_rings(tab)
  tab
}

pub fn press(tab: BrowserTab, key: Str, times: Int) {
  for _ in 0..times { tab.press(key) }
}

pub fn advice_in(tab: BrowserTab) -> Text { tab.texts(css(".prompt p"))[0] }

pub fn tally_in(tab: BrowserTab) -> List<Text> { tab.texts(css(".savings dd"))[..2] }

// Whether the boxes are those of these marks, give or take 30 in place and 15 in size. A mark's
// ribbon is wider than its line, by up to `swell`.
pub fn are_round(boxes: [(Vec, Vec)], meant: [Stroke], swell: F64 = 16.2) -> Bool {
  boxes.size == meant.size and meant.all(mark => {
    bounds = mark.line.bounds
    size = vec(F64(bounds.right - bounds.left), F64(bounds.bottom - bounds.top))
    boxes.any(((low, high)) => {
      over = high - low - size
      curves.distance((low + high) / 2.0, answers.place_of(mark)) <= 30.0
        and [over.x, over.y].all(more => -15.0 <= more <= 15.0 + swell)
    })
  })
}

pub fn rings(count: Int, from: F64, across: F64) -> List<Stroke> {
  marks(:ring, across, level(count, from, 2000.0, 500.0))
}

pub fn shows(tab: BrowserTab, meant: [Stroke]) -> Bool {
  are_round(boxes_in(tab, ".guesses"), meant)
}
