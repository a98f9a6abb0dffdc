import test_tabs { css, open_tab }

with test_tabs

test "one horn is picked at a time" {
  tab = open_tab("/")
  tab.click("Horn B")
  tab.click("Horn D")
  expect tab.texts(css(".horn[aria-pressed=true]")) == ["D"]
}

test "the address chooses the level, and nonsense in it is ignored" {
  expect open_tab("/?oak=3&level=ancient").count(css(".horn")) == 6
  expect open_tab("/?oak=-1&level=elm").count(css(".horn")) == 4
}
