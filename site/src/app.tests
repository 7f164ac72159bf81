// In these tests, today is Monday 1 March 2027.
import test_tabs { css, open_tab }

with test_tabs

test "the example letter is scored and highlighted" {
  tab = open_tab("/")
  expect tab.texts(css(".paper .score")) == ["16", "45", "14", "20", "91"]
  expect tab.texts(css(".paper .fact")) == ["#1042", "£850", "15 March"]
  expect tab.texts(css(".paper .piece[data-kind=hedge]"))
    == ["I think", "just wondering", "maybe", "if that’s okay", "No rush"]
}
