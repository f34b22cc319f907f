// What else changes when several crontabs become one, though every run is on time.
import ./report { Report, Section }
import ./crontab { SourceLine }
import ./wording { with_and }

const word_breaks = ascii_set(" \t/;|&<>%\\()`'\"")

pub fn cautions(report: Report) -> List<Text> {
  leaked_settings(report) + shared_commands(report) + clock_readers(report)
}

// A setting such as PATH holds to the end of the file, and cron has no way to unset it.
fn leaked_settings(report: Report) -> List<Text> {
  var found = List<Text>(), set_by = Map<Text, Text>()
  for section in report.sections {
    for name, setter in set_by {
      if runs_before_setting(section, name) {
        found.push(
          "{name} is set by {setter}, and will now apply to jobs from {section.title} too."
        )
      }
    }

    for row in section.rows {
      if row is :kept(SourceLine { entry: :setting(name), .. }) { set_by[name] = section.title }
    }
  }

  found
}

fn runs_before_setting(section: Section, name: Str) -> Bool {
  for row in section.rows {
    match row {
      :shifted(_) | :kept(SourceLine { entry: :at_boot(_), .. }) => return true
      :kept(SourceLine { entry: :setting(other), .. }) if other == name => return false
      else => {}
    }
  }

  false
}

data Command { line_number: Int, text: Text }

// All that a server runs, whether at set times or at boot.
fn commands_of(section: Section) -> List<Command> {
  section.rows.filter_map(row => match row {
    :shifted(it) => Command { line_number: it.line_number, text: it.job.command }
    :kept(SourceLine { number, entry: :at_boot(text), .. }) => Command { line_number: number, text }
    :kept(_) | :skipped(_) => none
  })
}

fn shared_commands(report: Report) -> List<Text> {
  var servers = Map<Text, List<Text>>()
  for section in report.sections {
    for command in Set.of(commands_of(section).map(it => Text(it.text.trim()))) {
      servers.get_or_insert(command, []).push(section.title)
    }
  }

  var found = List<Text>()
  for command, titles in servers {
    if titles.size < 2 { continue }
    found.push("“{command}” comes from {with_and(titles)}, so one machine will now run each copy.")
  }

  found
}

// Commands are never altered, so one that tests the date may need its author's attention.
fn clock_readers(report: Report) -> List<Text> {
  report.sections.filter(section => section.offset != report.target).flat_map(section => {
    commands_of(section).filter(it => it.text.split_in(word_breaks).has("date")).map(it => {
      "Line {it.line_number} of {section.title} calls date, which will now answer by the new clock."
    })
  })
}
