import test_tabs { BrowserTab, css, open_tab, wait }
import ./artist { blank_sheet, drag, draw_three_scales, paths_in, places_in, put_down, row }
import ./doodles { Doodle, straight }

with test_tabs

test "one undo removes exactly the last batch, and redo brings it back" {
  tab = blank_sheet()
  expect tab.is_disabled("Undo") and not tab.is_visible("Accept all")
  draw_three_scales(tab)
  drag(tab, straight(2100.0, 1020.0, 3000.0, 1020.0))
  after_sweep = paths_in(tab, ".ink")
  tab.click("Accept all")
  expect places_in(tab, ".ink") == row(1000, 7800)
  expect tab.texts(css(".prompt p"))
    == ["10 guesses ahead. Drag along them to accept, or keep drawing."]

  tab.click("Undo")
  expect paths_in(tab, ".ink") == after_sweep and places_in(tab, ".guesses") == row(3400, 7800)
  tab.press("ctrl+z")
  expect places_in(tab, ".ink") == row(1000, 1800)
  tab.click("Redo")
  expect paths_in(tab, ".ink") == after_sweep
}

test "dismissed guesses can't be accepted, and a line can be drawn where they were" {
  tab = blank_sheet()
  draw_three_scales(tab)
  tab.press("escape")
  tab.press("a")
  drag(tab, straight(2100.0, 1000.0, 3100.0, 1000.0))
  expect places_in(tab, ".ink") == row(1000, 1800) + [(2600, 1000)]
}

test "an undo in the middle of a sweep ends it, so that other guesses aren't taken in their place" {
  tab = blank_sheet()
  draw_three_scales(tab)
  tab.press("a")
  put_down(tab, straight(6900.0, 1020.0, 8000.0, 1020.0))
  tab.press("ctrl+z")
  tab.pointer_up()
  expect places_in(tab, ".ink") == row(1000, 1800)
}

test "erasing one of three marks takes the guesses away too" {
  tab = blank_sheet()
  draw_three_scales(tab)
  tab.click("Eraser")
  drag(tab, straight(3000.0, 1020.0, 1800.0, 1020.0))
  expect places_in(tab, ".ink") == row(1000, 1400) and places_in(tab, ".guesses").is_empty()

  drag(tab, straight(5000.0, 5000.0, 6000.0, 5000.0))
  tab.click("Undo")
  expect places_in(tab, ".ink") == row(1000, 1800)
}

test "accepted guesses have the ink and nib of the marks that they copy" {
  tab = blank_sheet()
  tab.click("Red ink")
  tab.click("Bold nib")
  draw_three_scales(tab)
  tab.click("Blue ink")
  tab.press("a")
  expect tab.count(css(".ink > [stroke-width='23'][style*='200, 64, 42']")) == 15
}

test "the hand leaves no ink, and the pen draws under the pointer when zoomed in" {
  tab = blank_sheet()
  tab.click("Zoom in")
  tab.click("Move the sheet")
  drag(tab, straight(6000.0, 4000.0, 5000.0, 4000.0))
  tab.click("Pen")
  drag(tab, Doodle.ring.at(6500.0, 4200.0))
  expect places_in(tab, ".ink") == [(6500, 4200)]
}

fn with_guesses() -> BrowserTab {
  tab = open_tab("/")
  tab.click("Show me")
  wait(5s)
  expect tab.count(css(".guesses > .mark")) == 12
  tab
}

test "of all the buttons, only Accept all inks a guess" {
  set_time_limit(120s)
  label = each(
    "Accept all",
    "Fill the area",
    "Smaller",
    "Larger",
    "Dismiss",
    "Undo",
    "Clear",
    "Download",
    "Help",
    "Pen",
    "Eraser",
    "Move the sheet",
    "Bold nib",
    "Blue ink",
    "Show the pen's share",
    "Scales",
    "Bricks",
  )
  tab = with_guesses()
  tab.click(label)
  if label == "Bricks" { tab.click("Scales") }
  expect tab.count(css(".ink > .guessed")) == if label == "Accept all" { 12 } else { 0 }
}

test "of all the keys, only A inks a guess" {
  tab = with_guesses()
  letters = "bcdefghijklmnopqrstuvwxyz".chars.list().map(letter => "{letter}")
  for key in letters + ["[", "]", "enter", "space", "right", "ctrl+a", "ctrl+shift+z"] {
    tab.press(key)
  }

  expect tab.count(css(".ink > .guessed")) == 0
  tab.press("a")
  expect tab.count(css(".ink > .guessed")) == 12
}

test "holding A down accepts the dozen that showed, and one undo takes them back" {
  tab = blank_sheet()
  draw_three_scales(tab)
  tab.key_down("a")
  for _ in 0..3 { tab.key_repeat("a") }
  tab.key_up("a")
  expect places_in(tab, ".ink") == row(1000, 6600)
  tab.press("ctrl+z")
  expect places_in(tab, ".ink") == row(1000, 1800)
}

test "holding a key does no more than pressing it, apart from undo and redo" {
  set_time_limit(120s)
  key = each(with_keys.filter(one => one.id is not (:undo | :redo)).map(one => Text(one.keys)))
  (pressed, held) = (open_tab("/", browser: "one"), open_tab("/", browser: "other"))
  for tab in [pressed, held] {
    tab.click("Stitches")
    tab.click("Show me")
  }

  wait(10s)
  pressed.press(key)
  held.key_down(key)
  held.key_repeat(key)
  held.key_up(key)
  expect held.screen() == pressed.screen()
}

test "pressing A just before the third mark is finished doesn't lose it" {
  tab = blank_sheet()
  for x in [1000.0, 1400.0] { drag(tab, Doodle.scale.at(x, 1000.0)) }
  put_down(tab, Doodle.scale.at(1800.0, 1000.0))
  tab.press("a")
  tab.pointer_up()
  expect places_in(tab, ".ink") == row(1000, 1800)
}

test "only Escape, undo and redo cancel a stroke that's being drawn" {
  set_time_limit(120s)
  tab = with_guesses()
  for i, shortcut in with_keys {
    tab.press("p")
    before = tab.count(css(".ink > .drawn"))
    put_down(tab, straight(500.0, 500.0 + 100.0 * F64(i), 2000.0, 500.0))
    tab.press(shortcut.keys.replace("mod", "ctrl"))
    is_cancelled = tab.count(css(".wet")) == 0
    expect is_cancelled == (shortcut.id is :dismiss | :undo | :redo)
    tab.pointer_up()
    if not is_cancelled { expect tab.count(css(".ink > .drawn")) == before + 1 }
  }
}
