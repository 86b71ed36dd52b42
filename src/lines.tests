test "blank lines and comments are skipped, but still counted" {
  var seen = ""
  each_line("\u{feff}# a title\r\n\r\n  bar\tC#4 # a sharp\r\n", line => {
    seen.add("{line.number}: {line.words.join(",")};")
  })

  expect seen == "3: bar,C#4;"
}

type Ending = lf | cr | cr_lf

test "a line is read alike and counted once, however each one ends" (lines: List<(u8, Ending)>) {
  var text = "", expected = ""
  for index, (kind, ending) in lines {
    line = ["", "a b", "# a", "a b # c"][kind % 4]
    if line.starts_with("a") { expected.add("{index + 1}: a,b;") }

    // An empty line's LF would be part of the ending before it.
    text.add(if line.is_empty() and ending is :lf and text.ends_with("\r") { " " } else { line })
    text.add(match ending {
      :lf => "\n"
      :cr => "\r"
      :cr_lf => "\r\n"
    })
  }

  var seen = ""
  each_line(text, line => seen.add("{line.number}: {line.words.join(",")};"))
  expect seen == expected
}
