// What the person who edits a table is told about it.
import ./codes { Range }
import ./night { Minute }
import ./plan { Flawed }

// What's wrong with a table, in words for the person who edits it.
pub data Invalid { message: LogLine }

pub fn invalid(take message: LogLine) -> Invalid { Invalid { message } }

pub fn explain(flawed: Flawed) -> LogLine {
  service = flawed.service.name
  match flawed.flaw {
    :gap(range) => "no route covers {range} for {service}"
    :clash(a, b) => {
      shared = Range { first: b.codes.first, last: min(a.codes.last, b.codes.last) }
      lines: LogLine = "lines {min(a.line, b.line)} and {max(a.line, b.line)}"
      "{lines} both cover {shared} for {service}, and neither is an exception within the other"
    }
  }
}

// A cutoff that can have no effect, since its flight `closes` first.
pub data LateCutoff { line: Int, closes: Minute }

pub fn LateCutoff.message(self) -> LogLine {
  closes = night.text(@closes)
  "line {@line}: the cutoff has no effect, since the flight closes first, at {closes}"
}
