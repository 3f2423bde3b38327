import test_tabs { css, open_tab }

with test_tabs

test "each ring has one more place than the last, and the mayor at its top" {
  tab = open_tab("/")
  for size in 3..=6 {
    expect tab.count(css(".ring[data-size='{size}'] .seat")) == size
  }

  expect tab.texts(css(".seat text")) == ["Montse", "Montse", "Montse", "Montse"]
}
