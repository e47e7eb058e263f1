import test_tabs { css, open_tab }

with test_tabs

test "the first mountain has camps 0 to 14, under cloud" {
  tab = open_tab("/")
  expect tab.texts(css(".camp-number")) == List.filled_by(15, camp => "{camp}")
  expect tab.count(css(".cloud")) == 1 and tab.count(css(".cloud.lifted")) == 0
}
