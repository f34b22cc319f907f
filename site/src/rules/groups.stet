// Which jobs may share their lines, and what's written in each job's place.
import ./clock { Year }
import ./day_set { DaySet }
import ./day_shift { rule_of }
import ./field { has_standard_steps }
import ./join { Join, JoinRequest }
import ./memo { Memo }
import ./report { ShiftedJob }
import ./schedule { Schedule }
import ./settings { Settings, unlike_names }
import ./timetable { starts_at }

// Why a job is in no group.
pub type Reason =
  | not_plain_exact
  | has_no_runs
  | needs_both
  | no_partner  // Each other job with its command has one of those reasons.
  | other_settings(names: List<Text>)

fn own_reason(job: ShiftedJob) -> Reason? {
  days = job.pasted.schedule.days
  if job.conversion.verdict() != :exact { return :not_plain_exact }
  if DaySet.of(days).is_empty() { return :has_no_runs }
  if rule_of(days) == :by_both { :needs_both } else { none }
}

// All that the jobs of a group have in common. Every job has one kind.
pub data Kind { command: Text, settings: Settings, can_join: Bool }

pub fn kind_of(job: ShiftedJob) -> Kind {
  claim result.command == job.pasted.command and result.settings == job.settings
  claim if result.can_join { job.conversion.verdict() == :exact }

  Kind { command: job.pasted.command, settings: job.settings, can_join: own_reason(job) is none }
}

// The jobs are in the file's order.
pub type Group { pub readonly jobs: List<ShiftedJob>, pub readonly join: Join }
  claim @jobs.size >= 2 and @join.request.lines == @jobs.flat_map(job => job.lines())
  claim every job in @jobs[1..] { job.id != @jobs[0].id }

fn Group.new(jobs: [ShiftedJob], year: Year, wants_once: Bool, memo: Memo) -> Group {
  proved require jobs.size >= 2

  // The group's lines would be written twice if another job could be taken for its first.
  require every job in jobs[1..] { job.id != jobs[0].id }
  claim result.jobs == jobs
  claim result.join.request.year == year and result.join.request.wants_once == wants_once

  request = JoinRequest { lines: jobs.flat_map(job => job.lines()), year, wants_once }
  Group { jobs, join: memo.join(request) }
}

pub type Groups {
  pub readonly by_kind: Map<Kind, Group>,
  // For each command that several jobs have, why one that could be joined would be left alone.
  lone_reasons: Map<Text, Reason>,
}

pub fn Groups.empty() -> Groups { Groups { by_kind: Map(), lone_reasons: Map() } }

// `run_once` has the commands for which that's on.
pub fn Groups.of(jobs: [ShiftedJob], run_once: [Text], year: Year, memo: Memo) -> Groups {
  claim result.are_for(jobs, run_once, year)

  var groups = Groups.empty()
  for kind, members in jobs.group_by(kind_of) {
    if not kind.can_join or members.size < 2 { continue }
    groups.by_kind[kind] = Group(members, year, run_once.has(kind.command), memo)
  }

  for command, kinds in jobs.map(kind_of).group_by(kind => kind.command) {
    if kinds.size >= 2 { groups.lone_reasons[command] = lone_reason(kinds) }
  }

  groups
}

fn lone_reason(kinds: [Kind]) -> Reason {
  places = kinds.filter(kind => kind.can_join).map(kind => kind.settings)
  if places.size < 2 { :no_partner } else { :other_settings(unlike_names(places)) }
}

pub fn Groups.joins(self) -> List<Join> { @by_kind.map((_, group) => group.join) }

pub fn Groups.group_of(self, job: ShiftedJob) -> read Group? { @by_kind.get(kind_of(job)) }

// It's none if the job is in a group, if no other job has its command, or if joining is off.
pub fn Groups.why_apart(self, job: ShiftedJob) -> Reason? {
  lone = try @lone_reasons.get(job.pasted.command)
  if @group_of(job) is none { own_reason(job) else lone } else { none }
}

pub fn Group.is_led_by(self, job: ShiftedJob) -> Bool { @jobs[0].id == job.id }

// The lines that the file has in a job's place. A joined group's all come under its first job.
pub fn Groups.lines_at(self, job: ShiftedJob) -> List<Schedule> {
  claim if @by_kind.is_empty() { result == job.lines() }
  claim every line in result {
    every word in line.words { has_standard_steps(word) }
  }

  group = @group_of(job) else return job.lines()
  joined = group.join.lines else return job.lines()
  if group.is_led_by(job) { joined } else { [] }
}

spec fn of_kind(jobs: [ShiftedJob], kind: Kind) -> [ShiftedJob] {
  jobs.filter(job => kind_of(job) == kind)
}

// Each kind that can be joined, and that two or more jobs have, has a group of just those jobs.
pub spec fn Groups.are_for(self, jobs: [ShiftedJob], run_once: [Text], year: Year) -> Bool {
  every kind: Kind {
    match @by_kind.get(kind) {
      none => not kind.can_join or of_kind(jobs, kind).size < 2
      some(group) => kind.can_join
        and group.jobs == of_kind(jobs, kind)
        and group.join.request.year == year
        and group.join.request.wants_once == run_once.has(kind.command)
    }
  }
}

// This is joining's promise. Take all the jobs that have any one command and settings. In every
// minute, the lines in their places start as often as their own lines would, except that with Run
// once a group starts once if any of its jobs would.
pub proof fn joining_keeps_starts(
  groups: Groups,
  jobs: [ShiftedJob],
  run_once: [Text],
  year: Year,
  kind: Kind,
  time: Int,
) {
  require groups.are_for(jobs, run_once, year)
  require every job in jobs { groups.lines_at(job) returns _ and job.lines() returns _ }

  spec alike = of_kind(jobs, kind)
  spec before = starts_at(alike.flat_map(job => job.lines()), time)
  spec after = starts_at(alike.flat_map(job => groups.lines_at(job)), time)
  claim after
    == if groups.by_kind.has(kind) and run_once.has(kind.command) { min(before, 1) } else { before }

  // So whatever is switched on, no start is ever added, and no minute loses its only one.
  claim after <= before and (after == 0) == (before == 0)

  if groups.by_kind.get(kind) is some(group) and group.join.lines is some(joined) {
    prove alike == [alike[0]] + alike[1..]
    prove every job in alike[1..] { groups.lines_at(job).size == 0 }
    prove alike[1..].flat_map(job => groups.lines_at(job)).size == 0
    prove alike.flat_map(job => groups.lines_at(job)) == joined
  } else {
    prove every job in alike { groups.lines_at(job) == job.lines() }
    prove alike.flat_map(job => groups.lines_at(job)) == alike.flat_map(job => job.lines())
  }
}
