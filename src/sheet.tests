data Pair { left: Text, right: Text }
Pair is csv.Csv

fn quoted(cell: Str) -> Text { "\"{cell.replace("\"", "\"\"")}\"" }

test "every row is read as it was written, whatever comes between them" (
  pairs: List<Pair>,
  is_from_excel: Bool,
) {
  (start, end) = if is_from_excel { ("\u{feff}", "\r\n") } else { ("", "\n") }
  var text = "{start}right,note,left{end}"
  for pair in pairs {
    text.add("{quoted(pair.right)},x,{quoted(pair.left)}{end}{end},,{end}")
  }

  expect rows<Pair>(text).map(((_, pair)) => pair) == pairs
}

// To read any of these as best we could would lose a cell or a row, which may be a hold.
test "a file that could be misread is refused" {
  text = each(
    "left\na\n",
    "right\nb\n",
    "left,rihgt\n",
    "left,right,right\na,b,c\n",
    "left,right\na,b,c\n",
    "left,right\na,b\nc\n",
    "left,right\na,\"b\nc,d\n",
    "left,right,note\ra,b,x\r",
  )

  expect rows<Pair>(text) fails Mistake { .. }
}
