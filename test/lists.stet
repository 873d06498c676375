// This is here and not in src/samples.tests, since a script can't import a .tests file.

// Returns a list as it's typed in the form, such as "folk 1,folk 2".
pub fn numbered(kind: Str, count: Int) -> Text {
  List.filled_by(count, i => "{kind} {i + 1}").join(",")
}
