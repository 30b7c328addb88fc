// Checks the text of a capture, a line at a time.
//
// line_kind.stet says which lines to skip, and columns.stet reads the header. cells.stet splits
// each line after that, and judge.stet takes it from there.

part proofs/capture

import ../mode { Mode, strict }
import ../promises/capture_rules {
  answers_bad_header, cells_of, event_lines, has_bad_header, header_at, is_right_answer, is_skipped,
  is_skipped_under, line_of,
}
import ../promises/trace_rules { Design }
import ../traces/model
import ../traces/trace { Event }
import ./answer { Answer }
import ./backlog { Latency }
import ./cells { Cells }
import ./columns { Layout }
import ./hex { Hex }
import ./judge { Judge, is_final }
import ./line_kind { kind_of }

// Checks a capture that's too long to keep in memory.
pub type CaptureChecker {
  judge: Judge,
  line_count: Int = 0,
  // This is none until a line has named the columns.
  layout: Layout? = none,
  // The answer, once no later line can change it.
  first_problem: Answer? = none,
  // Every line that it has been given. Only proofs have this, so it takes no memory.
  pub readonly texts: ProofOnly<List<List<u8>>> = proof_only([]),
}
  claim match @first_problem {
    some(answer) if has_bad_header(@texts) => answers_bad_header(answer, @texts)
    some(answer) => is_final(answer, @design(), @latency(), event_lines(@texts), @events())
    none => @line_count == @texts.size
      and @judge.is_unsettled()
      and @judge.lines == event_lines(@texts)
      and match @layout {
        none => header_at(@texts) is none
        some(layout) => header_at(@texts) is some(at) and layout.names == cells_of(@texts[at])
      }
  }

  claim every pub method {
    @design() == (old self).design() and @latency() == (old self).latency()
  }

spec fn CaptureChecker.design(self) -> Design { @judge.design() }

spec fn CaptureChecker.latency(self) -> Int { @judge.latency() }

// The events that have been replayed.
spec fn CaptureChecker.events(self) -> [Event<Hex>] { @judge.events() }

// The same three for proofs in other folders. Public methods would be public to importers too.
pub spec fn design_of(checker: CaptureChecker) -> Design { checker.design() }
pub spec fn latency_of(checker: CaptureChecker) -> Int { checker.latency() }
pub spec fn events_of(checker: CaptureChecker) -> [Event<Hex>] { checker.events() }

pub fn CaptureChecker.new(
  capacity: Size,
  mode: Mode = strict,
  latency: Latency = 0,
) -> CaptureChecker {
  claim result.design() == mode.design(capacity) and result.latency() == latency
  claim result.texts.size == 0

  CaptureChecker { judge: Judge.new(capacity, mode, latency) }
}

// Adds the next line, with or without its LF or CRLF. A text of several lines adds them all.
pub fn CaptureChecker.add_line(edit self, text: [u8]) {
  spec all = old @texts + if text.size == 0 { [text] } else { text.line_list() }

  claim @texts == all
  claim never panics except [model.out_of_cycles, out_of_lines]

  var rest = text
  loop {
    invariant @texts + (if rest.size == 0 { [rest] } else { rest.line_list() }) == all
    invariant @design() == (old self).design() and @latency() == (old self).latency()

    (line, after) = rest.cut('\n')
    rest = after else return @take_line(line)
    @take_line(line.strip_suffix("\r") else line)
    if rest.is_empty() { return }
  }
}

// Returns the answer for a capture that ends here. More lines can be added afterward.
pub fn CaptureChecker.answer(self) -> Answer {
  claim is_right_answer(result, @design(), @latency(), @texts, @events())
  claim never panics

  @first_problem else @judge.answer_at_end()
}

fn CaptureChecker.take_line(edit self, line: [u8]) {
  claim @texts == old @texts + [line]
  claim @design() == (old self).design() and @latency() == (old self).latency()

  proof {
    stays_settled(self, line)
    event_lines_grow(@texts, line)
  }

  @texts = proof_only(@texts + [line])
  if @first_problem is not none { return }
  @line_count = @line_count.checked_add(1) else out_of_lines()
  match kind_of(line, @layout) {
    :skipped => {}
    :comment_or_event => @first_problem = @judge.answer_at_bad_line(@line_count, :comment_or_event)
    :content => @first_problem = match @layout {
      none => take_header(edit @layout, @line_count, line)
      some(layout) => take_event(edit @judge, layout, @line_count, line)
    }
  }
}

// Sets the layout, or else returns the answer for a bad header.
fn take_header(edit layout: Layout?, number: Int, line: [u8]) -> Answer? {
  layout = Layout.parse(line) catch problem { return :unreadable(number, problem) }
  none
}

// Gives the judge an event line, and returns the answer if that settles it. Without `inline`, it's
// take_line that gets inlined, and every call of add_line then pays to prepare for a header.
inline fn take_event(edit judge: Judge, layout: Layout, number: Int, line: [u8]) -> Answer? {
  spec lines = old judge.lines + [line_of(number, layout.names, line)]

  proved require judge.is_unsettled(), not is_skipped(line)

  claim judge.design() == (old judge).design() and judge.latency() == (old judge).latency()
  claim if result is some(answer) {
    is_final(answer, judge.design(), judge.latency(), lines, judge.events())
  } else {
    judge.is_unsettled() and judge.lines == lines
  }

  cells = Cells.parse(layout, number, line) catch problem {
    return judge.answer_at_bad_line(number, problem)
  }

  judge.add(cells)
}

pub fn out_of_lines() -> never { panic("a capture can't have more than 2^63 - 1 lines") }
