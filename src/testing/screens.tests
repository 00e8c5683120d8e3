// Reads parts of a screen's text.

// The words on a screen, without its borders and line breaks.
pub fn prose(screen: Str) -> Text { screen.replace("│", " ").words().list().join(" ") }

// The counts in the table row that begins with `label`.
pub fn cells(screen: Str, label: Str) -> List<Text> {
  line = screen.lines().first_where(row => row.starts_with("  {label} "))
    else panic("no {label} in {screen}")
  line[label.size + 2..].words().map(word => Text(word))
}

// The label of each row of counts above a tally's points, with its star if it has one.
pub fn labels(screen: Str) -> List<Text> {
  rows = screen.cut_text("  Points ").0.lines().filter(line => line.contains(" vs "))
  rows.map(line => prose(line[..25]))
}

// The casebook's lines, without its title, its key hints or blank lines.
pub fn casebook_lines(screen: Str) -> List<Text> {
  lines = screen.lines().map(line => prose(line)).filter(line => not line.is_empty())
  copy lines[1..lines.size - 1]
}

// The casebook's rows of cases, as they're spaced on the screen.
pub fn case_rows(screen: Str) -> List<Text> {
  screen.lines().map(line => Text(line.trim())).filter(line => line.starts_with("Case "))
}
