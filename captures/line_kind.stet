// Says what a capture's line is for. The whole rule for blank lines and `#` is here.

import ../promises/capture_rules { is_skipped, is_skipped_under }
import ./columns { Layout }

pub type LineKind = skipped | comment_or_event | content

// Takes the layout if an earlier line has named the columns.
pub fn kind_of(line: [u8], layout: Layout?) -> LineKind {
  claim (result == :skipped) == match layout {
    none => is_skipped(line)
    some(known) => is_skipped_under(known.names, line)
  }

  claim (result == :content) == not is_skipped(line)

  if line.all(byte => byte == ' ') { return :skipped }
  if not line.starts_with("#") { return :content }

  // An ignored cell may hold anything, so to skip this line could be to skip an event.
  could_be_event =
    layout is some(known) and known.is_first_ignored and line.split(',').count() == known.width
  if could_be_event { :comment_or_event } else { :skipped }
}
