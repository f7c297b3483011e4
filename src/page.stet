// Which lines of a text are in view, when it may be too long for its panel.

// The lines from `first` up to `end` are shown, out of `total`.
pub data Page { first: Size, end: Size, total: Size }

// If the lines don't all fit, one row is kept to say so. At least one line is always shown.
pub fn Page.of(total: Size, rows: Int, wanted_first: Size) -> Page {
  room = max(rows, 2)
  shown = if total <= room { total } else { room - 1 }
  first = min(wanted_first, total - shown)
  Page { first, end: first + shown, total }
}

fn Page.size(self) -> Size { @end - @first }

pub fn Page.is_whole(self) -> Bool { @size() == @total }

// The line that the page before this one begins with.
pub fn Page.previous_first(self) -> Size { max(@first - @size(), 0) }

// As in "Lines 1 to 4 of 9".
pub fn Page.place(self) -> Text { "Lines {@first + 1} to {@end} of {@total}" }
