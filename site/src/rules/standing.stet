// What a job's card says about joining. A group may have hundreds of jobs and lines, and drawing
// them all on each of its cards would slow every key, so a card starts with the first few.
import ./describe { Described, with_reading }
import ./groups { Group, Groups, Reason }
import ./report { ShiftedJob }
import ./wording { dropped_text, place_text, with_and }

const first_few = 10

pub type Standing = alone | apart(Reason) | grouped(Membership)

pub data Membership {
  others: Text,
  // There are none if the group isn't joined.
  lines: List<Described>,
  more_lines: Int,
  // Whether it has more than the first few jobs or lines.
  is_long: Bool,
  is_unfolded: Bool,
  together: Int?,
  // This is none unless Run once applies.
  dropped: Text?,
}

// By each job's id. `unfolded` has the ids of those whose cards show their whole group.
pub fn standings(jobs: [ShiftedJob], groups: Groups, unfolded: Set<Text>) -> Map<Text, Standing> {
  var found = Map<Text, Standing>()
  for _, group in groups.by_kind {
    lines = (group.join.lines else []).map(with_reading)
    for job in group.jobs {
      found[job.id] = :grouped(membership(job, group, lines, unfolded.has(job.id)))
    }
  }

  for job in jobs {
    if found.has(job.id) { continue }
    found[job.id] = if groups.why_apart(job) is some(why) { :apart(why) } else { :alone }
  }

  found
}

fn membership(job: ShiftedJob, group: Group, lines: [Described], is_unfolded: Bool) -> Membership {
  other_count = group.jobs.size - 1
  named = if is_unfolded { other_count } else { min(other_count, first_few) }
  listed = if is_unfolded { lines.size } else { min(lines.size, first_few) }
  others =
    group.jobs[..named + 1].filter_map(it => if it.id == job.id { none } else { place_text(it) })
  more = other_count - named
  Membership {
    others: with_and(others[..named] + if more > 0 { [more.with_noun("more job")] } else { [] }),
    lines: lines[..listed],
    more_lines: lines.size - listed,
    is_long: max(other_count, lines.size) > first_few,
    is_unfolded,
    together: group.join.together,
    dropped: if group.join.runs_once() { dropped_text(group.join) } else { none },
  }
}

pub fn Standing.offers_run_once(self) -> Bool { self is :grouped(it) and it.together is not none }
