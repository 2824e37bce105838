// Follows a terminal that has been resized with the preview on it. The preview has moved with the
// text around it, and may have pushed some of that on to another row.
import ./preview
import ./screen { Dimension, Screen }
import ./wrapping { Manner, Position }

// `reported` is where the terminal says that its cursor is now.
pub data Resize { columns: Dimension, rows: Dimension, reported: Position? }

// Returns the manner that would put the cursor in the column where it is. If several would, or
// none, the one that was seen last is the best guess.
pub fn Resize.manner_shown(self, shown: Screen, last_seen: Manner) -> Manner {
  reported = @reported else return last_seen
  manners: List<Manner> = [last_seen] + Manner.all
  manners.first_where(manner => {
    var tried = copy shown
    tried.set_columns(@columns, manner)
    tried.cursor.column == min(reported.column, @columns - 1)
  }) else last_seen
}

// `shown` is what the terminal had on it, and `wanted` is the same without the preview. Resizes
// `wanted`, and returns the bytes that make the terminal show it.
pub fn Resize.follow(self, take shown: Screen, edit wanted: Screen, manner: Manner) -> List<u8> {
  shown.set_columns(@columns, manner)
  wanted.set_columns(@columns, manner)
  var dropped = shown.excess_rows(@rows)
  if @reported is some(reported) {
    dropped = i32(shown.cursor.row - min(reported.row, @rows - 1))

    // The terminal has text that the copy lacks, or counts it differently.
    column = min(reported.column, @columns - 1)
    if column != shown.cursor.column {
      wanted.correct_cursor(shown.cursor, column, manner is not :crops)
      shown.correct_cursor(shown.cursor, column, manner is not :crops)
    }
  }

  shown.set_rows(@rows, dropped)

  // If the preview has pushed the cursor's own row off the top, that row is painted again.
  wanted.set_rows(@rows, i32(min(dropped, wanted.cursor.row)))
  preview.repaint(shown, wanted)
}
