# Job Schedule Time Shifter

A web page that rewrites cron lines from several servers for one clock, in as few lines as it can
find, and checks every run of the year. It has no server, and what you paste is saved only in your
browser. It's written in Stet, whose pages are experimental. It has only been tried in Chromium.

    stet run --watch    # serves it at http://127.0.0.1:8080
    stet prove          # proves the claims
    stet test           # runs the tests, which need Node 22.15 and Chromium
    stet release        # writes the site to site/dist

## Using it

Paste each server's crontab, pick its offset, and pick the new clock. **Jobs** shows each job before
and after, **Year of runs** is a calendar of when they'll fire, and **New crontab** has the merged
file to copy or download. Each job gets one of three verdicts.

| Verdict | Meaning | For example, from UTC+09:00 to UTC |
|-|-|-|
| Exact | The same instants, once each, in every year | `0 3 * * 1` becomes `0 18 * * 0` |
| Exact in 2027 | The same in the previewed year. The runs that change in the next year that goes wrong are listed | `0 1 1 * *` becomes the last day of each month, and cron can't tell when February has 29 |
| Not exact | The runs that it gains or loses in the previewed year are listed | `0 1 * 3 1` becomes Sundays in March, and misses Sunday 28 February |

The lines are chosen to last from year to year. **Fit to 2027's dates** makes an inexact job exact
for the previewed year, by naming dates that will be wrong in others.

A year that you choose is saved with the rest, and other open tabs follow it. If none was chosen, or the
page is opened after that year has ended in UTC, it previews the current year.

A verdict is only about instants, and names no year before the previewed one. What else may go wrong is a
**caution**. Each is listed on the New crontab tab, shown on the card of each job that it concerns, and written in the
file after `# CHECK: `. An `@reboot` job has no card, so its cautions are only on the tab and in the file.

| Caution | The jobs that it concerns | In the file |
|-|-|-|
| A setting is inherited from another server | That server's, until it sets that name itself | Once, under the server's heading |
| A command is on two or more servers | Each that has the command | Above each job |
| A command calls `date`, its clock changes, and no `TZ` is set above it in the merged file | That job | Above it |
| A command calls `date`, and the last `TZ` above it is from another server, even if its clock stays | That job | Above it |
| A schedule has a step on a single value, such as `5/20` | That job | Above it |
| A job's lines go wrong before the previewed year, in the current one (in UTC) or a later one. The first is named, and counted whole | That job | Above it |

**Show only jobs that need attention** hides each card that's plain Exact, has no caution and doesn't offer
Run once. While it's on, the Jobs tab also has a sentence for each line that wasn't converted, in the file's order, and
doesn't then say that no job needs attention. "Before you install this", on New crontab, always begins with those
sentences. The switch changes nothing else, and isn't saved.

The calendar is shaded from the quietest day that has runs to the busiest. If those have as many runs as each other,
they get the darkest shade.

Remove and Clear all each have an **Undo**. Servers come back in the order that they had, whichever is pressed first, and
those added since stay below them. Undoing Clear all takes away any of those that are still blank. One that's blank also
gives up its number, as in "Server 2", if a server that comes back had it.

## Joining lines

**Join lines with the same command** is off at first, and is saved. Two or more jobs, from any servers, form
a **group** if all of this holds. Any other timed job that shares its command says on its card why it's in none.

- Their commands are the same, byte for byte.
- Each is plain Exact, has runs in some year, and doesn't need both a date and a weekday.
- Every setting has the same value at their places in the merged file, inherited ones included. Values are
  compared as they're written, apart from spaces around them, and unset differs from empty.

| If a group's jobs | Then |
|-|-|
| never start in the same minute | They get as few lasting lines as the page can find. If that saves no line, they stay as they are |
| do, in any year | They stay as they are. Their cards give the first such minute from the previewed year on, and offer **Run once** |
| do, and Run once is on | They're joined even if that takes more lines, and start once in those minutes. Their cards count the starts dropped in the previewed year |

Run once is saved for the command, so it covers each of that command's groups that starts together. It doesn't
apply to a group that never does, or while joining is off.

In the file, a joined job keeps its cautions and any `# Was` line, followed by a `# JOINED: ` comment. The group's
lines come under its first job, below a `# RUN ONCE: ` comment if that applies. The count of new lines, the calendar and
the year's total follow the file, and a day lists a shared start as one row. Previewing one job shows all its own runs.
The caution about a shared command goes only when every job that it concerns is in one group that runs once. That
counts `@reboot` jobs, and a copy of the command with spaces after it.

A joined job's card shows the group's lines and names its other jobs. It starts with ten of each, and if there are
more, **Show the whole group** has the rest.

## Describing lines

**Describe each line in words**, on the New crontab tab, is off at first, and is saved. It changes only the file's
comments, as they're shown, copied and downloaded. While it's on:

- Each new line has a comment directly above it with its card's words for it, such as `# At 18:00, on Sun`. A joined
  group's lines are described once, where they're written, below any `# RUN ONCE: `. An `@reboot` job isn't described.
- The page writes no `# Was` line. One that was pasted is copied, like any other comment.
- A job that isn't plain Exact still has its warning, which would otherwise be on its `# Was` line. That's now a comment
  of its own, such as `# NOT EXACT: loses 1 run in 2027`, below the job's cautions and above its first description.
- Every other comment stays, including `# NO RUNS` and `# NOT CONVERTED`, which quote the pasted line.

On the cards and in the file, the months come first if there's an "and also", as in "At 00:00, in Mar, on the 13th and
also on Fri". A step that doesn't start at :00 says where it does, as in "Every 10 minutes from :05 around the clock",
unless its first time is given.

## The rules, and how they're checked

These are proved, for any pasted text, pair of offsets and previewed year from 2000 to 2099.

### Verdicts

A verdict is about a job's own new lines, before any joining.

- **A job is marked "Exact" or "Exact in 2027" just when** its new lines fire at the same instants as the original
  throughout the previewed year, with no run doubled.
- **It's marked plain "Exact" just when** that holds in every year from 1 to 9998. Otherwise an exact job names the
  first year *after the previewed one* to go wrong.
- **A job that goes wrong before the previewed year, from the current one on, has a caution** that names the first such
  year. So from the current year on, no job goes wrong before the earliest year that its warning and its caution name.
  The rest of the caution's words, and that the page knows which year it is, are only tested.
- **A list of gained and lost runs is complete and true,** for the previewed year or that later one.
  It has each minute of the year at which the old and new lines differ, once and in order, and nothing else.
- **The schedule that's checked is the one on the pasted line,** or the one that its shorthand stands
  for, on its own server's clock. Each new line is checked as it's written.
- **A verdict or join is never out of date.** One that's remembered isn't used for another schedule, offset, year or
  choice of Run once.
- **A fit applies only to lines with that text on that server,** and the totals count each job under its own verdict.

### The merged crontab

- **The command isn't altered.** Each new line is a checked schedule, a space, and the rest of the pasted line,
  byte for byte, from the word after its schedule.
- **No new line has a step on a single value.** Each step follows a star or a range.
- **Every pasted line is accounted for, once and in order.** It's rewritten, copied, or replaced by a `JOINED`,
  `NO RUNS` or `NOT CONVERTED` comment.
- **No timed job is copied as it is.** Nor is a `CRON_TZ=` line, even with its name in quotes, and no job below one
  is rewritten.
- **The file has nothing else for cron to act on,** whatever a server or a command is called. Everything that the page
  adds, apart from the new lines, is blank or a comment, and no new line is a comment.
- **Each job has the warning that its verdict calls for:** `NOT EXACT`, `REVISIT BEFORE` with the year, or none.
  That holds when lines are described, and for a job that needs no lines.
- **Cron acts on the same lines, in the same order, whether or not they're described.** When they are, each new line
  is directly below a one-line comment that's worked out from that line's own schedule. Its words are only tested.

### Joining

These rules start from the page's list of jobs, and the settings that it found. That it finds every job for that list,
and every setting, is only tested. If it missed one, a join could lose runs or change a job's settings.

- **Joining never changes how often a command starts with given settings,** in any minute of any year, except that
  with Run once a group starts exactly once whenever any of its jobs would. This is checked on every join, and the page
  would stop rather than write lines that fail. What's proved is that the check is enough, and that the lines are written once.
- **A group's jobs are plain Exact, and have the same command and settings.** A job's settings are the last value
  that each name was given above it in the merged file. While joining is off, each job has just its own lines.
- **The minute that's given for a group's first shared start is the first** from the previewed year on. If none is
  given, its jobs never start together.
- **Jobs that start together are joined just when Run once is on.** Others are joined only if that saves a line.

### Servers

- **Adding servers, or putting them back with Undo, loses no other** that has a name or any text. Each comes back as it was
  typed, with an id of its own, so Remove and a fit can't act on the wrong one.
- **Undo keeps the servers in order of rank,** whichever is pressed first. A server is ranked when it or another is
  removed. That the ranks follow the list is only tested, as is that undoing every removal gives back the same file.

### What's only tested

The proofs don't show that the page always finishes its work, or that it draws what it worked out. They take for granted
what a word of cron means, and they'd still hold if every line were refused. So these are only tested.

- What each shorthand, name, range and step means, and when a line fires. They're compared with plain
  counting and with Stet's own cron library, as are whole years of gained and lost runs, now and later.
- That a well-formed line is accepted, and the reason that's given for one that isn't.
- The list of offsets, which is compared with the tz database for 2026, and how dates and offsets are
  written, in the crontab's headings too.
- The planner. It only makes suggestions, and what it writes is read back and checked as above. Tests
  cover how few lines it finds, when they last, the steps that it makes up, that it never doubles a run,
  and that a fit is exact. It may not find the fewest lines possible.
  If it wrote a line that couldn't be read back, a check at run time would stop it.
- The joiner, which also only makes suggestions. Tests cover that one always passes the check, and that no two lines
  are left that differ in one field and could be one. It may not find the fewest lines possible.
- Which lines are settings, and their names and values. Whether a job has runs or needs both a date and a weekday, and
  the reason that it's in no group. Whole files, joined and not, are run through Stet's cron library and compared.
- What the `# JOINED: ` and `# RUN ONCE: ` comments say, and the counts of dropped starts and of new lines.
- What a description says, and that it's what the card says. Descriptions are read back from their words alone, and
  must give exactly their lines' runs. Whole files, described and not, are compared to see that only the descriptions
  and the `# Was` lines differ.
- Which cautions there are, and that the tab, the cards and the file agree on them. All three are
  compared with a plain model.
- The counts in a warning, the calendar's runs and shade for each day, and which cards need attention.
- That each line that wasn't converted is named on New crontab, and on the Jobs tab while it's filtered.
- That every job is in the list that the cards, the totals and joining use.
- Saving, the year that the page opens on, that it follows the current year, what Undo remembers, and all that the page draws.

## What it takes cron to be

- Apart from `5/20`, lines are read as Vixie cron and cronie read them, though no real cron has been run
  to compare. A day matches its date *or* its weekday, unless one of the two begins with `*`.
- A job that needs both gets lasting lines if its moved dates don't depend on February's length, and
  either its moved weekdays include Sunday, written `*/7`, or each month's dates include the 1st, written
  `*/31`. Any other whose days move is always fitted to the year. No step that the page makes up is
  above its field's largest value.
- A step on a single value runs to the field's end, and is written as a range even if nothing moves:
  `5/20` as `5-59/20`, and `mon/2` as `1-7/2`, which includes Sunday. The rest of the field keeps its spelling.
- Offsets are fixed, and chosen from those that the world uses. Daylight saving isn't followed.
- The previewed year runs from January to December on the new clock.
- Comments, settings and `@reboot` jobs are copied. So is a `# CHECK: ` comment that was pasted,
  or any other that the page once wrote.
- `L`, `W`, `#`, `?`, backward ranges and jobs below a `CRON_TZ` aren't converted, and nor is a line
  whose sixth word begins with `*` or `?`. Each is explained, and is left in the merged file as a comment.

## Limits

- `date` is spotted as a word of the command. That can't see inside scripts, and warns needlessly of `date -u`.
- A job whose day changes has no caution for that, so a script that looks at the weekday may act on the wrong day.
- A line with a user column, or with seconds first and a name such as `MON` last, is read as five fields and a
  command, and has no caution.
- Fitting is off until it's asked for. A fit goes by its line's text on that server, so editing or deleting the line
  drops it, and it comes back if that text does.
- A job that goes by weekdays in some months keeps to those months, and is flagged if its runs cross out of
  them. Some, such as `0 1 * 6 1` from UTC+09:00, have lasting lines that the planner doesn't look for.
- A removal can be undone for ten seconds. Removing a blank server has no Undo.
- Saved data that's damaged is set aside without a notice, and the page offers no way to get it back.
- Run once goes by the command's text, so it doesn't follow a command that's edited. Clear all leaves it on.
- If the page's own file is pasted back, its comments are kept, so an old description may stand above a line that has moved.
- A `# JOINED: ` comment isn't set apart from the next job, and can seem to be about it.
- Cron can't say "Mondays, except the 4th", so Run once can take many lines for jobs that mix dates and weekdays.

## The code

site/src/rules has no state or views. A line goes through crontab.stet, planner.stet and audit.stet,
and conversion.stet gives the verdict. groups.stet gathers the jobs that may be joined, joiner.stet suggests
their lines, and join.stet checks those by timetable.stet. calendars.stet and words.stet are mostly lemmas for the proofs.
site/src/workspace.stet has the state, and site/src/views draws it.
With 200 jobs, a new clock or year took about a second and a half here, and a key under a tenth of a second.
With joining on and all 200 in groups, a key took one or two tenths. Editing a schedule took seven tenths in the
worst group that was tried, where 200 tangled jobs became over a thousand lines. Describing 1,600 lines added a few hundredths to a key.

It uses Stet's look, code_view, data_table, tabs, toasts, tooltips and icons. Tab is kept from code_view's
field, which would type an indent into a command. These were left out:

- combobox, since a plain select holds the 40 offsets and can't be left half filled.
- diff_view, since one line becomes several, and the runs matter more than the words that changed.
- panes, since the two columns stack on a narrow screen.
- dialog and undo, since removing a server is reversed from its toast, and a field has the browser's undo.
- uploads, since a crontab is printed by `crontab -l` and pasted, and nothing is sent anywhere.
- list_keys, since it moves along one axis and the calendar has two.
