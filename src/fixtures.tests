// What the tests of several modules start from.

// This has tables of corners, and the reports that they should get. The report on TABLE.csv is
// TABLE.out, or TABLE.OPTIONS.out if it takes more options than the frame.
const cases = embed "../test/cases/"

pub fn saved(file: Str) -> Text {
  (_, contents) = cases.first_where(((name, _)) => name == file) else panic("there's no such case")
  contents.utf8_lossy()
}
