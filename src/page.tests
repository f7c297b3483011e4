test "lines that fit are all shown, wherever they were scrolled to" {
  page = Page.of(3, rows: each(3, 9), wanted_first: each(0, 2, 50))
  expect page.is_whole() and page.first == 0
}

test "a longer text keeps a row for its place, and its last page is full" {
  expect Page.of(9, rows: 5, wanted_first: 0).place() == "Lines 1 to 4 of 9"
  last = Page.of(9, rows: 5, wanted_first: 8)
  expect last.place() == "Lines 6 to 9 of 9" and last.previous_first() == 1
  expect Page.of(9, rows: 5, wanted_first: 1).previous_first() == 0
}

test "a line is shown even if there's no room" {
  expect Page.of(3, rows: each(-4, 0, 2), wanted_first: 1).place() == "Lines 2 to 2 of 3"
}
