// Which jobs may share their lines, and what's written in each job's place.
import ./clock { Year }
import ./day_set { DaySet }
import ./day_shift { rule_of }
import ./join { Join, JoinRequest }
import ./memo { Memo }
import ./report { ShiftedJob }
import ./schedule { Schedule }
import ./settings { Settings, unlike_names }

// Why a job is in no group.
pub type Reason =
  | not_plain_exact
  | has_no_runs
  | needs_both
  | no_partner  // Each other job with its command has one of those reasons.
  | other_settings(names: List<Text>)

fn own_reason(job: ShiftedJob) -> Reason? {
  days = job.job.schedule.days
  if job.conversion.verdict() != :exact { return :not_plain_exact }
  if DaySet.of(days).is_empty() { return :has_no_runs }
  if rule_of(days) == :by_both { :needs_both } else { none }
}

// All that the jobs of a group have in common. Every job has one kind.
pub data Kind { command: Text, settings: Settings, can_join: Bool }

pub fn kind_of(job: ShiftedJob) -> Kind {
  Kind { command: job.job.command, settings: job.settings, can_join: own_reason(job) is none }
}

// The jobs are in the file's order.
pub type Group { pub readonly jobs: List<ShiftedJob>, pub readonly join: Join }

pub type Groups {
  pub readonly by_kind: Map<Kind, Group>,
  // For each command that several jobs have, why one that could be joined would be left alone.
  lone_reasons: Map<Text, Reason>,
}

pub fn Groups.empty() -> Groups { Groups { by_kind: Map(), lone_reasons: Map() } }

// `run_once` has the commands for which that's on.
pub fn Groups.of(jobs: [ShiftedJob], run_once: [Text], year: Year, memo: Memo) -> Groups {
  var groups = Groups.empty()
  for kind, members in jobs.group_by(kind_of) {
    if not kind.can_join or members.size < 2 { continue }
    lines = members.flat_map(job => job.lines())
    request = JoinRequest { lines, year, wants_once: run_once.has(kind.command) }
    groups.by_kind[kind] = Group { jobs: members, join: memo.join(request) }
  }

  for command, kinds in jobs.map(kind_of).group_by(kind => kind.command) {
    if kinds.size >= 2 { groups.lone_reasons[command] = lone_reason(kinds) }
  }

  groups
}

fn lone_reason(kinds: [Kind]) -> Reason {
  places = kinds.filter(kind => kind.can_join).map(kind => kind.settings)
  if places.size < 2 { :no_partner } else { :other_settings(unlike_names(places)) }
}

pub fn Groups.joins(self) -> List<Join> { @by_kind.map((_, group) => group.join) }

pub fn Groups.group_of(self, job: ShiftedJob) -> read Group? { @by_kind.get(kind_of(job)) }

// It's none if the job is in a group, if no other job has its command, or if joining is off.
pub fn Groups.why_apart(self, job: ShiftedJob) -> Reason? {
  lone = try @lone_reasons.get(job.job.command)
  if @group_of(job) is none { own_reason(job) else lone } else { none }
}

pub fn Group.is_led_by(self, job: ShiftedJob) -> Bool { @jobs[0].id == job.id }

// The lines that the file has in a job's place. A joined group's all come under its first job.
pub fn Groups.lines_at(self, job: ShiftedJob) -> List<Schedule> {
  group = @group_of(job) else return job.lines()
  joined = group.join.lines else return job.lines()
  if group.is_led_by(job) { joined } else { [] }
}
