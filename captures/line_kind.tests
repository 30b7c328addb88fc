test "before the header, every line that's blank or begins with # is skipped" {
  expect kind_of(each("", "  ", "#", "#0,0,0,x,1,8"), none) == :skipped
  expect kind_of(each("cycle", " #", "\t"), none) == :content
}

test "a # line could be an event only with an ignored first column, and a cell for each column" {
  note_first = Layout.parse("_note,cycle,push,push_data,pop,pop_data")
  note_last = Layout.parse("cycle,push,push_data,pop,pop_data,_note")
  expect kind_of("#,,,,,", note_first) == :comment_or_event
  expect kind_of(each("#,,,,", "#,,,,,,"), note_first) == :skipped
  expect kind_of("#,,,,,", note_last) == :skipped
}
