import ./clock { first_day_of, minutes_per_day }
import ./reference { library_runs }
import ./samples { FreeSample }

// What a line was read as. A problem shows the part of the line that's marked.
fn summary(line: SourceLine) -> Text {
  match line.entry {
    :remark => "remark"
    :setting(name) => "sets {name}"
    :at_boot(command) => "at boot runs [{command}]"
    :job(job) => "{job.schedule.text()} runs [{job.command}]"
    :unreadable(problem) => "[{line.text[problem.start..problem.end]}] {problem.reason}"
  }
}

fn read_one(line: Str) -> Text { summary(read_crontab(line)[0]) }

test read_one {
  "  # 0 0 * * * old"                       => "remark"
  "MAILTO = ops@example.com"                => "sets MAILTO"
  "'A B' = 1"                               => "sets A B"
  "\"PATH'=/bin"                            => "[\"PATH'=/bin] A job needs a minute, hour, day of month, month and weekday, and then a command."
  "@reboot A=1 start"                       => "at boot runs [A=1 start]"
  " 0\t3  * * 1   A=1  run\t'é  %' # why  " => "0 3 * * 1 runs [A=1  run\t'é  %' # why  ]"
  "@weekly root tidy"                       => "0 0 * * 0 runs [root tidy]"
  "@often tidy"                             => "[@often] “@often” isn't one of cron's shorthands, such as @daily."
  "0  24 * * * run"                         => "[24] The hour has to be from 0 to 23, not 24."
  "0 0 * * run now"                         => "[run] “run” can't be read as the weekday."
  "0 0 * * *  "                             => "[0 0 * * *  ] There's no command after the schedule."
  "0 0 12 * * ? run"                        => "[?] This looks like a sixth field. Cron has five, with no seconds or year."
  "0 0"                                     => "[0 0] A job needs a minute, hour, day of month, month and weekday, and then a command."
}

test "each shorthand fires when Stet's own cron library says it does" {
  word = each("@hourly", "@daily", "@midnight", "@weekly", "@monthly", "@yearly", "@annually")
  schedule = Job.read("{word} run").schedule
  var runs = List<Int>()
  for day in first_day_of(2027)..first_day_of(2028) {
    times = schedule.minutes_of_day().map(minute => day * minutes_per_day + minute)
    runs.append(times.filter(time => schedule.fires_at(time)))
  }

  expect runs == library_runs(word, 0, 0, 2027)
}

table Gap | text: Str {
  space   | " "
  tab     | "\t"
  wide    | "  \t "
}

// The claims would let every line be refused, so this is what says that a good one isn't.
test "a well-formed job is accepted, however it's spaced" (
  sample: FreeSample,
  gap: Gap,
  is_indented: Bool,
  tail: Text,
) {
  command = "A=1 run{tail.replace("\n", " ").replace("\r", " ")}"
  indent = if is_indented { gap.text } else { "" }
  line = "{indent}{sample.text().replace(" ", gap.text)}{gap.text}{command}"
  expect read_one(line) == "{sample.text()} runs [{command}]"
  expect read_one("{indent}@hourly{gap.text}{command}") == "0 * * * * runs [{command}]"
}

test "the jobs below a CRON_TZ aren't guessed at" {
  lines = read_crontab("@daily a\r\nCRON_TZ=Asia/Tokyo\r\n@daily b\r\n")
  expect lines.map(summary) == [
    "0 0 * * * runs [a]",
    "[CRON_TZ=Asia/Tokyo] {zone_advice}",
    "[@daily b] This job follows the CRON_TZ on line 2, not the server's clock.",
  ]
}

test "the jobs below a CRON_TZ whose name is in quotes aren't guessed at" {
  expect read_crontab("\"CRON_TZ\"=Asia/Tokyo\n@daily b").map(summary) == [
    "[\"CRON_TZ\"=Asia/Tokyo] {zone_advice}",
    "[@daily b] This job follows the CRON_TZ on line 1, not the server's clock.",
  ]
}

test "a setting is known by its name, in every way that cron lets it be written" {
  name = each("CRON_TZ", "PATH", "_x1", "MY_CRON_TZ", "cron_tz")
  quote = each("", "\"", "'")
  gap = each("", " ", "\t ")
  value = each("", "Asia/Tokyo", "'a = b'", "0 0 * * * run")
  line = "{gap}{quote}{name}{quote}{gap}={gap}{value}"
  expect read_crontab("{line}\n@daily b").map(summary)
    == if name == "CRON_TZ" {
      [
        "[{line}] {zone_advice}",
        "[@daily b] This job follows the CRON_TZ on line 1, not the server's clock.",
      ]
    } else {
      ["sets {name}", "0 0 * * * runs [b]"]
    }
}

test "any text can be read, and each mark is within its line" (before: Text, after: Text) {
  for line in read_crontab("{before}\n0 0 {after}\n@{after}\n0 0 * * * {after}\n{before}={after}") {
    if line.entry is :unreadable(problem) { expect problem.start <= problem.end <= line.text.size }
  }
}
