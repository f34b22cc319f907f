// The lines of one group of jobs, joined and checked.
import ./clock { Year }
import ./field { has_standard_steps }
import ./joiner
import ./preview { runs_in }
import ./schedule { Schedule }
import ./timetable { Timetable, starts_at, tells_first_together }

// All that a join depends on. `lines` are those that the jobs have without it.
pub data JoinRequest { lines: List<Schedule>, year: Year, wants_once: Bool }

pub type Join {
  pub readonly request: JoinRequest,
  // The first minute, from the previewed year on, in which the command starts twice.
  pub readonly together: Int?,
  // These are none if the jobs stay as they are.
  pub readonly lines: List<Schedule>?,
  // How many starts are dropped in the previewed year.
  pub readonly dropped: Int,
}
  claim tells_first_together(@together, @request.lines, @request.year)

  // Jobs that start together are joined just when Run once is on, and others only to save a line.
  claim if @together is none {
    @lines is not some(lines) or lines.size < @request.lines.size
  } else {
    (@lines is not none) == @request.wants_once
  }

  // The command starts as often as it did in every minute, or with Run once, once if it did at all.
  claim if @lines is some(lines) {
    every time: Int {
      starts_at(lines, time)
        == if @request.wants_once {
          min(starts_at(@request.lines, time), 1)
        } else {
          starts_at(@request.lines, time)
        }
    }
  }

  claim if @lines is some(lines) {
    every line in lines {
      every word in line.words { has_standard_steps(word) }
    }
  }

pub fn join(request: JoinRequest) -> Join {
  claim result.request == request

  before = Timetable.of(request.lines)
  together = before.first_together(request.year)
  unjoined = Join { request, together, lines: none, dropped: 0 }
  if together is not none and not request.wants_once { return unjoined }

  for suggestion in joiner.suggestions(before) {
    if together is none and suggestion.size >= request.lines.size { return unjoined }

    lines = suggestion.map(line => line.written())
    if Timetable.of(lines).starts_once_for(before) {
      dropped = runs_in(request.lines, request.year) - runs_in(lines, request.year)
      return Join { request, together, lines, dropped }
    }
  }

  panic("no suggestion starts the command as it should")
}

// Run once doesn't apply to jobs that never start together, since no card would offer to undo it.
pub fn Join.runs_once(self) -> Bool { @together is not none and @request.wants_once }
