import test_tabs { css, role, wait }
import ./helpers { open_page, summary }

with test_tabs

test "a copied link plays the same take for a friend" {
  tab = open_page()
  tab.press("z")
  wait(500ms)
  tab.click("Hard")
  tab.press("c")
  tab.click("Copy a link")
  expect tab.is_visible("Copied a link that plays this take.")
  (_, query) = (tab.copied() else "").cut('?')
  expect query == "take=0.0.1-500.4.2"

  friend = open_page("/?take=0.0.1-500.4.2")
  friend.click("A friend's take")
  wait(1s)
  expect summary(friend) == "2 strikes in 0.5 s"
  expect friend.texts(css(".moment")) == tab.texts(css(".moment"))
}

test "a link can't make a bell strike before its clapper is back" {
  tab = open_page("/?take=0.0.1-1.0.1-1.0.1")
  tab.click("A friend's take")
  wait(2s)
  expect summary(tab) == "3 strikes in 1.4 s"
}

test "a damaged link says so, and the page still plays" {
  tab = open_page("/?take=0.0.1-50")
  expect tab.has_text(role(:alert), "damaged") and tab.count(css(".tunes button")) == 4
  tab.press("z")
  expect summary(tab) == "1 strike in 0.0 s"
}
