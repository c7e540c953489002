// Lets a test cut some text into a Grid without a Feed.
import csv
import ./feed { margin }
import ./grid { Grid }

// Gives the text the margins that vector code needs, and cuts it. Returns it with the margin that
// follows it, which starts with `after`.
pub fn cut_padded(
  edit rows: Grid,
  text: [u8],
  separator: csv.Separator = ',',
  after: [u8] = [],
) -> List<u8> {
  bytes = concat(["\n".repeat(margin), text, after, "\n".repeat(margin)])
  rows.cut(bytes, margin, margin + text.size, separator)
  bytes[margin..]
}
