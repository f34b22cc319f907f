// Fleets whose lines call for cautions, and a plain model of which line calls for which.
import random
import ./builders { Draft, fleet_with }
import ./fleet { Fleet }

pub table Timing | text: Str {
  at_boot        | "@reboot"
  daily          | "0 12 * * *"
  monthly        | "@monthly"
  never_due      | "0 1 30 2 *"
  stepped        | "0,5/20 * * * *"
}

pub table Command | text: Str {
  sync            | "sync"
  log             | "date >> log"
  odd             | "a=b % * * * * * c # \\"
}

pub table Setting | word: Str {
  path            | "PATH"
  mail            | "MAILTO"
  zone            | "TZ"
}

// With so few names, two servers often have the same one.
pub table Name | typed: Str             | title: Str {
  east         | "east"                 | "east"
  odd          | "west\n* * * * * oops" | "west * * * * * oops"
}

pub type Line = job(Timing, Command) | setting(Setting) | refused(Command)
pub type Lines = List<Line> where it.size <= 5
pub data Host { name: Name, is_moved: Bool, lines: Lines }
pub type Hosts = [Host; 3]

// Hosts with as many lines as they can have, for a test that can only afford a few.
pub fn full_hosts(seed: u8) -> List<Host> {
  jobs = Timing.all.flat_map(timing => Command.all.map(command => Line.job(timing, command)))
  var rng = random.new(seed)
  List.filled_by(3, _ => Host {
    name: Name.all[rng.below(Name.all.size)],
    is_moved: rng.below(2) == 0,
    lines: List.filled_by(5, _ => match rng.below(8) {
      0 => Line.refused(:log)
      1 | 2 => Line.setting(Setting.all[rng.below(Setting.all.size)])
      else => jobs[rng.below(jobs.size)]
    }),
  })
}

const marker = "# Next line"

// Each line is pasted below a marker, by which its place in the merged file can be found.
pub fn marked_fleet(hosts: [Host]) -> Fleet {
  fleet_with(hosts.map(host => {
    texts = host.lines.map(line => match line {
      :job(timing, command) => "{marker}\n{timing.text} {command.text}"
      :setting(setting) => "{marker}\n{setting.word}=x"
      :refused(command) => "{marker}\n61 * * * * {command.text}"
    })

    offset = if host.is_moved { 540 } else { 0 }
    Draft { name: host.name.typed, offset, crontab: texts.join("\n") }
  }))
}

// The cautions just under each heading and each marker. It expects that there are no others.
pub fn checks_in(file: Str) -> List<List<Text>> {
  var groups = List<List<Text>>(), is_just_under = false
  for line in file.lines() {
    if line.strip_prefix("# CHECK: ") is some(caution) {
      expect is_just_under
      groups[groups.size - 1].push(caution)
    } else {
      is_just_under = line == marker or line.starts_with("# =====")
      if is_just_under { groups.push([]) }
    }
  }

  groups
}

// The tab's list has `unconverted` and then `tab`, which is sorted here. `file` is in the form that
// checks_in gives.
pub data Expected {
  unconverted: List<Text>,
  tab: List<Text>,
  cards: List<List<Text>>,
  file: List<List<Text>>,
}

pub fn expected_for(hosts: [Host]) -> Expected {
  var tab = Command.all.flat_map(command => shared(hosts, command))
  var unconverted = List<Text>(), cards = List<List<Text>>(), file = List<List<Text>>()
  for i, host in hosts {
    first_job = host.lines.find_where(line => line is :job(_, _))
    under_heading = first_job.map(at => inherited(hosts[..i], host, at)) else []
    tab.extend(under_heading)
    file.push(under_heading)

    for at, line in host.lines {
      origin = "Line {2 * at + 2} of {host.name.title}"
      if line is :refused(_) {
        unconverted.push("{origin} wasn't converted, so cron will ignore it.")
      }

      :job(timing, command) = line else {
        file.push([])
        continue
      }

      var own = List<Text>()
      if command == :log and new_clock_of_date(hosts[..i], host, at) is some(clock) {
        own.push("{origin} calls date, which will now answer by {clock}.")
      }

      if timing == :stepped {
        own.push(
          "{origin} was read with minute 5/20 as 5-59/20, though its old server may have read it differently."
        )
      }

      tab.extend(own)
      above = shared(hosts, command) + own
      file.push(above)
      if timing != :at_boot { cards.push(inherited(hosts[..i], host, at) + above) }
    }
  }

  Expected { unconverted, tab: tab.sorted(), cards, file }
}

// It's none if date answers as it did on the job's old server.
fn new_clock_of_date(earlier: [Host], host: Host, at: Int) -> Text? {
  if host.lines[..at].has(:setting(:zone)) { return none }
  if earlier.last_where(other => other.lines.has(:setting(:zone))) is some(setter) {
    return "the TZ that {setter.name.title} sets"
  }

  if host.is_moved { "the new clock" } else { none }
}

fn inherited(earlier: [Host], host: Host, at: Int) -> List<Text> {
  var found = List<Text>()
  for line in Set.of(earlier.flat_map(other => other.lines)) {
    :setting(setting) = line else continue
    if host.lines[..at].has(line) { continue }
    setter = earlier.last_where(other => other.lines.has(line)) else panic("nobody set it")
    found.push(
      "{setting.word} is set by {setter.name.title}, and will now apply to jobs from {host.name.title} too."
    )
  }

  found
}

fn shared(hosts: [Host], command: Command) -> List<Text> {
  runners = hosts.filter(host => host.lines.any(line => line is :job(_, it) and it == command))
  titles = match runners.map(host => host.name.title) {
    [a, b] => "{a} and {b}"
    [a, b, c] => "{a}, {b} and {c}"
    else => return []
  }

  ["“{command.text}” comes from {titles}, so one machine will now run each copy."]
}
