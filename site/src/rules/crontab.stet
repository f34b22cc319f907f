// Reads the lines of a pasted crontab.
import ./schedule { Schedule }
import ./text_lemmas { joined_words_read_back, trim_keeps_words, words_join }

pub type Entry =
  | remark                  // A comment or a blank line
  | setting(name: Text)     // Such as MAILTO=ops
  | at_boot(command: Text)  // An @reboot job, which no clock affects
  | job(Job)
  | unreadable(Problem)

pub type SourceLine { pub readonly number: Int, pub readonly text: Text, pub readonly entry: Entry }
  claim @entry.suits(@text) and not @text.has('\n')
  claim if @entry is :setting(part) | :at_boot(part) { not part.has('\n') }

// `start` and `end` are the bytes of the line that are at fault.
pub data Problem { reason: Text, start: Size, end: Size }

pub type Job {
  pub readonly timing: Text,
  pub readonly schedule: Schedule,
  pub readonly command: Text,
}
  claim @command.size > 0 and not @command[0].is_space()

table shorthand(word: Str) -> Str? {
  "@hourly"                => "0 * * * *"
  "@daily" or "@midnight"  => "0 0 * * *"
  "@weekly"                => "0 0 * * 0"
  "@monthly"               => "0 0 1 * *"
  "@yearly" or "@annually" => "0 0 1 1 *"
  else                     => none
}

pub fn read_crontab(text: Str) -> List<SourceLine> {
  // Every pasted line is there once, in order and under its own number.
  claim result.size == text.lines().size
  claim every i, line in result { line.is_line_of(text.lines(), i) }

  var lines = List<SourceLine>(), zone_line: Int? = none
  for index, line in text.lines() {
    // The lines so far are all read, and a CRON_TZ among them is remembered.
    invariant lines.size == index and every i, done in lines { done.is_line_of(text.lines(), i) }
    invariant (zone_line is not none) == is_below_zone(text.lines(), index)

    var entry = read_line(line)

    // Below a CRON_TZ, the server's offset isn't the job's, so any answer would be a guess.
    if entry is :setting("CRON_TZ") {
      zone_line = index + 1
      entry = :unreadable(whole(line, zone_advice))
    } else if entry is :job(_) and zone_line is some(number) {
      entry = :unreadable(
        whole(line, "This job follows the CRON_TZ on line {number}, not the server's clock.")
      )
    }

    lines.push(SourceLine { number: index + 1, text: line, entry })
  }

  lines
}

const zone_advice = "CRON_TZ gives the jobs below it a clock of their own. Move them to a server with that offset, and delete this line."

fn read_line(line: Str) -> Entry {
  claim result.suits(line)
  claim (result is :setting("CRON_TZ")) == sets_zone(line)

  content = line.trim()
  if content.is_empty() or content.starts_with("#") { return :remark }
  if setting_name(content) is some(name) { return :setting(name) }
  if content.words().list().first() == "@reboot" { return :at_boot(line[word_start(line, 1)..]) }

  job = Job.read(line) catch problem { return :unreadable(problem) }
  :job(job)
}

fn setting_name(content: Str) -> Str? {
  (before, some(_)) = content.cut('=') else return none
  name = before.trim()
  if name.size > 2 and name[0] is '"' | '\'' and name[name.size - 1] == name[0] {
    return name[1..name.size - 1]
  }

  is_name = name.words().list().size == 1 and name[0] is 'a'..='z' | 'A'..='Z' | '_'
  if is_name { name } else { none }
}

pub fn Job.read(line: Str) -> Job fails Problem {
  // The command is all of the line from its sixth word on, or from its second after a shorthand.
  claim if succeeds { is_rest_after(line, timing_words(line), result.command) }

  // The schedule is the words before that, so it can't come from anywhere else.
  claim if succeeds { result.is_read_from(line) }

  start = word_start(line, timing_words(line))
  (timing, command) = (line[..start].trim(), line[start..])
  proof trim_keeps_words(line[..start])
  schedule = read_timing(line, timing)
  if command.is_empty() { fail whole(line, "There's no command after the schedule.") }
  if command[0] is '*' | '?' {
    fail word_at(
      line,
      timing_words(line),
      "This looks like a sixth field. Cron has five, with no seconds or year.",
    )
  }

  Job { timing, schedule, command }
}

// The job as it should be written with another schedule.
pub fn Job.line_with(self, schedule: Schedule) -> Text {
  claim result == schedule.text() + " " + @command

  // So cron finds that schedule's five words in it, and then the command.
  claim before_command(result, @command) is some(head) and head.word_list() == schedule.words

  proof joined_words_read_back(schedule.words)
  proof words_join(schedule.text(), " ")
  "{schedule.text()} {@command}"
}

fn timing_words(line: Str) -> Int {
  if line.trim_start().starts_with("@") { 1 } else { 5 }
}

fn read_timing(line: Str, timing: Str) -> Schedule fails Problem {
  if timing.starts_with("@") and shorthand(timing) is none {
    fail word_at(line, 0, "“{timing}” isn't one of cron's shorthands, such as @daily.")
  }

  fields = shorthand(timing) else timing
  if fields.words().list().size < 5 {
    fail whole(
      line,
      "A job needs a minute, hour, day of month, month and weekday, and then a command.",
    )
  }

  Schedule.read(fields) catch bad { fail word_at(line, Int(bad.field), bad.reason) }
}

// Where the word that follows `skipped` others begins, or the end of the line if there's none.
fn word_start(line: Str, skipped: Int) -> Size {
  claim result <= line.size
  claim if result < line.size {
    starts_word(line, result) and words_before(line, result) == skipped
  }

  var count = 0
  for at in 0..line.size {
    if not line[at].is_space() and (at == 0 or line[at - 1].is_space()) {
      if count == skipped { return at }
      count += 1
    }
  }

  line.size
}

fn word_at(line: Str, index: Int, reason: Str) -> Problem {
  start = word_start(line, index)
  Problem { reason, start, end: line[..word_start(line, index + 1)].trim_end().size }
}

fn whole(line: Str, reason: Str) -> Problem { Problem { reason, start: 0, end: line.size } }

// A CRON_TZ line is refused, and so is any job below it.
pub spec fn SourceLine.is_line_of(self, pasted: [[u8]], index: Int) -> Bool {
  0 <= index < pasted.size
    and @number == index + 1
    and @text == pasted[index]
    and (if sets_zone(@text) { @entry is :unreadable(_) })
    and (if is_below_zone(pasted, index) { @entry is not :job(_) })
}

pub spec fn Entry.suits(self, line: [u8]) -> Bool {
  match self {
    :job(job) => job.is_read_from(line)
    :remark | :setting(_) | :at_boot(_) => has_no_time(line)
    :unreadable(_) => true
  }
}

// Whether a line is safe to copy to another clock. A job with a time would begin with a digit, a
// star or another shorthand.
pub spec fn has_no_time(line: [u8]) -> Bool {
  content = line.trim()
  content.size == 0
    or content[0] is '#' | 'a'..='z' | 'A'..='Z' | '_' | '"' | '\''
    or content.word_list().first() == some("@reboot")
}

// Cron lets a setting's name be written bare, or in either kind of quotes.
pub spec fn sets_zone(line: [u8]) -> Bool {
  (name, value) = line.trim().cut('=')
  value is not none and name.trim() is "CRON_TZ" | `"CRON_TZ"` | "'CRON_TZ'"
}

pub spec fn is_below_zone(pasted: [[u8]], index: Int) -> Bool {
  any above, line in pasted { above < index and sets_zone(line) }
}

// Whether the schedule is the words before the command, or else what their shorthand stands for.
pub spec fn Job.is_read_from(self, line: [u8]) -> Bool {
  head = before_command(line, @command) else return false
  @timing == head.trim()
    and @schedule.words
      == if shorthand(@timing) is some(fields) { fields.word_list() } else { head.word_list() }
}

// What's left of a line that ends with this command, byte for byte, and has it start a word.
pub spec fn before_command(line: [u8], command: [u8]) -> [u8]? {
  start = line.size - command.size
  if start > 0 and line[start..] == command and starts_word(line, start) {
    line[..start]
  } else {
    none
  }
}

// Whether `rest` is the end of the line, byte for byte, from the word that follows `count` others.
spec fn is_rest_after(line: [u8], count: Int, rest: [u8]) -> Bool {
  start = line.size - rest.size
  start >= 0
    and line[start..] == rest
    and starts_word(line, start)
    and words_before(line, start) == count
}

spec fn starts_word(line: [u8], at: Int) -> Bool {
  0 <= at < line.size and not line[at].is_space() and (at == 0 or line[at - 1].is_space())
}

spec fn words_before(line: [u8], end: Int) -> Int {
  range_list(0, end).count(at => starts_word(line, at))
}
