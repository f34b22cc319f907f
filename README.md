# Job Schedule Time Shifter

This web page is for moving the cron jobs of several servers onto one server with another clock. You paste
each old crontab, and it writes one new crontab, in as few lines as it can find. It checks every run of a
year, and tells you about any job that cron can't move exactly. It has no server, and what you paste is saved
only in your browser.

## Starting it

The page is written in Stet, and needs Node 22.15. Run this in the project's folder, and open
http://127.0.0.1:8080.

    stet run --watch

`stet prove` proves the claims, `stet test` runs the tests, which need Chromium, and `stet release` writes
the site to site/dist.

## Moving your jobs

1. The page opens on some sample servers, so press **Clear all**.
2. Name the blank server `Tokyo`, choose **UTC+09:00** as its clock, and paste these lines.

       0 3 * * 1 backup
       0 1 1 * * invoice

3. Press **Add a server**. Name it `New York`, choose **UTC-05:00**, and paste this line.

       30 22 * * fri report

4. At the top, choose **UTC** as the new clock and **2027** as the previewed year.
5. Open the **New crontab** tab, which has this file to copy or download.

       # For a server whose clock is UTC. Checked against 2027.

       # ===== From Tokyo, which was on UTC+09:00 =====
       # Was 0 3 * * 1
       0 18 * * 0 backup
       # Was 0 1 1 * *  REVISIT BEFORE 2028, when it gains 1 run and loses 1
       0 16 31 * * invoice
       0 16 30 4,6,9,11 * invoice
       0 16 28 2 * invoice

       # ===== From New York, which was on UTC-05:00 =====
       # Was 30 22 * * fri
       30 3 * * 6 report

The backup moves from Monday morning to Sunday evening. The invoice moves to the last day of each month,
which takes three lines, and has a warning because cron can't tell when February has 29 days.

The **Year of runs** tab is a calendar of when the new lines will fire. The **Jobs** tab has a card for each
job, which shows it before and after, with one of three verdicts.

| Verdict | Its own new lines, before any joining | Its warning in the file |
|-|-|-|
| Exact | They fire at the same instants as the original, with none doubled, in every year from 1 to 9998. | None |
| Exact in 2027 | They do so in the previewed year, but not always. | `REVISIT BEFORE` the first later year to go wrong |
| Not exact | They don't in the previewed year. | `NOT EXACT` in that year |

If a job has a warning, its card lists the runs that it gains and loses in that year. Before you install the file,
read any [cautions](#cautions) above it, which say what else may go wrong. You can also [join](#joining-lines) jobs
that have the same command, and [describe](#describing-lines) each line in words.

## What's proved

These hold for any pasted text, pair of offsets and previewed year from 2000 to 2099.

**Verdicts**

- A job gets each verdict and warning just when the table above says, even if it needs no lines or they're described.
- A list of gained and lost runs has each minute of its year at which the old and new lines differ, once and in
  order, and nothing else.
- A job that goes wrong before the previewed year, from the current one on, has a caution that names the first such
  year. So from the current year on, no job goes wrong before the earliest year in its warning and its caution.
- The schedule that's checked is the pasted one, or the one that its shorthand stands for, on its own server's clock.
  Each new line is checked as it's written.
- A remembered verdict or join isn't used for another schedule, offset, year or choice of Run once.
- A fit applies only to lines with that text on that server, and the totals count each job under its own verdict.

**The file**

- The command is never altered. Each new line is a checked schedule, a space, and the rest of the pasted line, byte
  for byte, from the word after its schedule.
- Every step in a new line follows a star or a range.
- Every pasted line is accounted for, once and in order. It's rewritten, copied, or replaced by a `JOINED`,
  `NO RUNS` or `NOT CONVERTED` comment.
- No timed job is copied as it is. Nor is a `CRON_TZ=` line, even with its name in quotes, and no job below one is
  rewritten.
- All else that the page adds is blank or a comment, whatever a server or a command is called, and no new line is a
  comment.
- Cron acts on the same lines, in the same order, whether or not they're described. When they are, each new line is
  directly below a one-line comment that's worked out from its own schedule.

**Joining,** given the jobs and settings that the page found

- Joining never changes how often a command starts with given settings, in any minute of any year, except that with
  Run once a group starts exactly once whenever any of its jobs would. This is checked on every join, and the page
  would stop rather than write lines that fail. What's proved is that the check is enough, and that the lines are
  written once.
- Jobs are only joined as a **group**, in which all are plain Exact, and have the same command and settings. A job's
  settings are the last value that each name was given above it in the file. While joining is off, each job has just
  its own lines.
- The minute that's given for a group's first shared start is the first from the previewed year on. If none is
  given, its jobs never start together in any year.
- Jobs that start together are joined just when Run once is on, even if that takes more lines. Others are joined
  only if that saves a line.

**Servers**

- Adding servers, or putting them back with Undo, loses no other that has a name or any text. Each comes back as it
  was typed, with an id of its own, so Remove and a fit can't act on the wrong one.
- Undo keeps the servers in order of rank, whichever is pressed first. A rank is a number that a server gets when
  it's added or loaded.

## What's only tested

The proofs don't show that the page always finishes its work, or that it draws what it worked out. They take for
granted what a word of cron means, and they'd still hold if every line were refused. So these are only tested.

- **Reading cron.** What each shorthand, name, range and step means, and when a line fires, are compared with plain
  counting and with Stet's own cron library, as are whole years of gained and lost runs. Tests also cover that a
  well-formed line is accepted, and that any other is explained and listed.
- **Finding every job and setting,** with its name and value. If the page missed one, a join could lose runs or
  change a job's settings. Whole files, joined and not, are run through the cron library and compared.
- **Planning lines.** The planner only makes suggestions, which are read back and checked, and the page would stop
  at one that it couldn't read. Tests cover how few lines it finds, when they last, the steps that it makes up, that
  it never doubles a run, and that a fit is exact.
- **Suggesting joins.** Tests cover that one always passes the check, and that no two lines are left that differ in
  one field and could be one. They also cover whether a job has runs or needs both a date and a weekday, and why
  it's in no group.
- **Cautions.** Those on the tab, on the cards and in the file are compared with a plain model.
- **Descriptions.** Each must match its card, and give exactly its line's runs when it's read back from its words.
  Whole files are compared, described and not.
- **Other words and counts,** in warnings, cautions, headings, `JOINED` and `RUN ONCE` comments, and the count of new
  lines. The list of offsets is compared with the tz database for 2026.
- **Undo.** Tests cover what it remembers, that ranks follow the order in which servers were added, and that undoing
  every removal gives back the same file.
- **The page.** This covers saving, the year that it opens on, that it follows the current year, which
  cards need attention, the calendar's runs and shades, and all that it draws.

## The other rules

### What it takes cron to be

- Apart from `5/20`, lines are read as Vixie cron and cronie read them. A day matches its date *or* its weekday,
  unless one of the two begins with `*`.
- A step on a single value runs to the field's end, and is written as a range even if nothing moves: `5/20` as
  `5-59/20`, and `mon/2` as `1-7/2`, which includes Sunday. The rest of the field keeps its spelling.
- Comments, settings and `@reboot` jobs are copied.
- `L`, `W`, `#`, `?` and backward ranges aren't converted, and nor is a line whose sixth word begins with `*` or `?`.
  Each line that isn't converted is explained on its server.

### Years and fits

- The previewed year runs from January to December on the new clock, and the current year goes by UTC.
- A year that you choose is saved, and other open tabs follow it. If none was chosen, or the page is opened after
  that year has ended, it previews the current year.
- Lines are chosen to last from year to year. If you turn on **Fit to 2027's dates**, an inexact job is made exact
  for the previewed year, by naming dates that will be wrong in others. Editing or deleting the line drops its fit,
  which comes back if that text does.
- A job that needs both a date and a weekday gets lasting lines if its moved dates don't depend on February's
  length, and either its moved weekdays include Sunday, written `*/7`, or each month's dates include the 1st, written
  `*/31`. Any other such job whose days move is always fitted. No step that the page makes up is above its field's
  largest value.
- The calendar is shaded from the quietest day that has runs to the busiest. If those two are equal, they get the
  darkest shade.

### Cautions

A verdict is only about instants, and names no year before the previewed one, so these cases get a caution. It's
listed on New crontab under "Before you install this", and shown on the card of each job that it concerns. The file
has it after `# CHECK: `, above each of those jobs, or for an inherited setting, once under the server's heading.

- A setting is inherited from another server. This concerns a server's jobs until it sets that name itself.
- A command is on two or more servers. The caution goes only when every job with that command is in one group that
  runs once, counting `@reboot` jobs and copies with spaces after them.
- A command calls `date`, its clock changes, and no `TZ` is set above it in the file.
- A command calls `date`, and the last `TZ` above it is from another server, even if its clock stays.
- A schedule has a step on a single value.
- A job goes wrong before the previewed year. The year that's named is counted whole.

The list on New crontab always begins with a sentence for each line that wasn't converted, in the file's order.

**Show only jobs that need attention** hides each card that's plain Exact, has no caution and doesn't offer Run once.
While it's on, the Jobs tab also has the sentences about unconverted lines, and doesn't then say that no job needs
attention. It changes nothing else, and isn't saved.

### Joining lines

**Join lines with the same command** is off at first, and is saved. Two or more jobs that may be a group are one,
whichever servers they're from, apart from any that never runs or needs both a date and a weekday. A timed job that
shares its command but is in no group says why on its card.

- Commands are compared byte for byte. Values are compared as they're written, apart from spaces around them, and
  unset differs from empty.
- A joined group gets as few lasting lines as the page can find.
- If a group's jobs ever start together, their cards give the first such minute and offer **Run once**. Once that's
  on, they count the starts dropped in the previewed year.
- Run once is saved for the command's text, and covers each of its groups that starts together. It doesn't apply to
  any other group, or while joining is off.
- In the file, a joined job keeps its cautions and any `# Was` line, followed by a `# JOINED: ` comment. The group's
  lines come under its first job, below a `# RUN ONCE: ` comment if that applies.
- The count of new lines, the calendar and the year's total follow the file, and a day lists a shared start as one
  row. Previewing one job shows all its own runs.
- A joined job's card shows the group's lines and names its other jobs. It starts with ten of each, and **Show the
  whole group** has any more.

### Describing lines

**Describe each line in words**, on New crontab, is off at first, and is saved. It changes only these comments in the
file, as it's shown, copied and downloaded. All others stay, including `# NO RUNS` and `# NOT CONVERTED`, which quote
the pasted line.

- Each new line gets its card's words, such as `# At 18:00, on Sun`. A joined group's lines are described once, where
  they're written, and an `@reboot` job isn't described.
- The page writes no `# Was` line. A warning that would be on one becomes a comment of its own, such as
  `# NOT EXACT: loses 1 run in 2027`, below the job's cautions and above its first description.

On the cards and in the file, the months come first if there's an "and also", as in "At 00:00, in Mar, on the 13th and
also on Fri". A step that doesn't start at :00 says where it does, as in "Every 10 minutes from :05 around the clock",
unless its first time is given.

### Undo

Remove and Clear all can each be undone for ten seconds, though removing a blank server has no Undo. Servers come back
in the order that they had, and those added since stay below them. If one of those is still blank, undoing Clear all
takes it away, and it gives up its number, as in "Server 2", to any server that comes back with it.

## Limits

- Stet's pages are experimental, and this one has only been tried in Chromium. No real cron has been run to compare.
- Offsets are fixed, and chosen from those that the world uses. Daylight saving isn't followed.
- The page may not find the fewest lines possible, for a job or for a group.
- A job that goes by weekdays in some months keeps to those months, and is flagged if its runs cross out of them. From
  UTC+09:00, `0 1 * 3 1` misses Sunday 28 February 2027. Some, such as `0 1 * 6 1`, have lasting lines that the planner
  doesn't look for.
- An `@reboot` job has no card, so the filter may say "No job needs attention" while New crontab and the file have a
  caution about it.
- `date` is spotted as a word of the command. That can't see inside scripts, and warns needlessly of `date -u`.
- A job whose day changes has no caution for that, so a script that looks at the weekday may act on the wrong day.
- A line with a user column, or with seconds first and a name such as `MON` last, is read as five fields and a
  command, and has no caution.
- Run once doesn't follow a command that's edited, and Clear all leaves it on.
- Cron can't say "Mondays, except the 4th", so Run once can take many lines for jobs that mix dates and weekdays.
- A `# JOINED: ` comment isn't set apart from the next job, and can seem to be about it.
- If the page's own file is pasted back, all its comments are kept, so an old description may stand above a line that
  has moved.
- Saved data that's damaged is set aside without a notice, and the page offers no way to get it back.

## The code

site/src/workspace.stet has the state, site/src/views draws it, and site/src/rules has the rest. There, a line goes
through crontab.stet, planner.stet and audit.stet, conversion.stet gives its verdict, and merged.stet writes the file.
Joining starts in groups.stet. Tests share the helpers in builders.tests and pages.tests.

The page uses Stet's look, code_view, data_table, tabs, toasts, tooltips and icons. Tab is kept from code_view's
field, where it would indent a command. A plain select, stacked columns, pasting and a toast's Undo leave no need for
combobox, panes, uploads, dialog or undo, and diff_view and list_keys don't suit split lines or a calendar.
