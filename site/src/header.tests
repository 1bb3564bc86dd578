import test_tabs { css, open_tab, role, wait }
import ./artist { blank_sheet, paths_in }

with test_tabs

test "the download has all the ink and no guesses" {
  tab = open_tab("/")
  tab.click("Show me")
  wait(5s)
  tab.click("Download")
  file = tab.downloads()[0]
  expect file.name == "scales.svg"
  expect file.text().split_text("stroke-width=").list().size == 1 + 16 + 3
  expect paths_in(tab, ".ink").all(path => file.text().contains("d='{path}'"))
  expect file.text().contains("d='{paths_in(tab, ".ink")[16]}' fill='#c8402a'")
}

test "Clear leaves the printed outlines, and can be undone" {
  tab = open_tab("/")
  expect tab.is_disabled("Clear")
  tab.click("Show me")
  wait(5s)
  tab.click("Accept all")
  before = paths_in(tab, ".ink")
  tab.click("Clear")
  expect paths_in(tab, ".ink") == before[..16] and paths_in(tab, ".guesses").is_empty()
  tab.click("Undo")
  expect paths_in(tab, ".ink") == before
}

test "the help lists the keys, and closing it leaves the guesses" {
  tab = open_tab("/")
  tab.click("Show me")
  wait(5s)
  tab.click("Help")
  expect tab.has_text(role(:dialog), "Accept all the guesses")
  tab.press("escape")
  expect tab.count(role(:dialog)) == 0 and tab.count(css(".guesses > .mark")) == 12
}

test "the help explains filling" {
  tab = blank_sheet()
  tab.click("Help")
  expect tab.has_text(role(:dialog), "Fill the area once you've started a second row")
}

test "the help explains resizing, and lists its keys" {
  tab = blank_sheet()
  tab.click("Help")
  expect tab.has_text(role(:dialog), "Smaller and Larger resize the guesses")
  expect ["[", "]"].all(key => tab.texts(css("dialog kbd")).has(key))
}
