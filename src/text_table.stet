// Lays out rows of text in columns, below a title.
import unicode { Align }

// Any columns from `numbers_from` on are aligned right.
pub fn titled(title: Str, rows: [List<Text>], numbers_from: Int? = none) -> Text {
  "{title}\n" + unicode.format_table(rows, alignments(rows, numbers_from))
}

// The first row is a header, and the title counts the rest. If there are none, it stands alone.
pub fn counted(title: Str, rows: [List<Text>], numbers_from: Int? = none) -> Text {
  count = rows.size - 1
  if count == 0 { "{title}: 0\n" } else { titled("{title}: {count}", rows, numbers_from) }
}

fn alignments(rows: [List<Text>], numbers_from: Int?) -> List<Align> {
  first = numbers_from else return []
  List.filled_by(rows[0].size, at => if at < first { Align.left } else { Align.right })
}

expect counted("Lots", [["lot", "seeds"]], numbers_from: 1) == "Lots: 0\n"
expect counted("Lots", [["lot", "seeds"], ["a", "7"]]) == "Lots: 1\nlot  seeds\na    7\n"
expect titled("Lots", [["lot", "seeds"], ["a", "7"]], 1) == "Lots\nlot  seeds\na        7\n"
