# Job Schedule Time Shifter

A web page that rewrites cron lines from several servers for one clock, in as few lines as it can
find, and checks every run of the year. It has no server, and what you paste is saved only in your
browser. It's written in Stet, whose pages are experimental. It has only been tried in Chromium.

    stet run --watch    # serves it at http://127.0.0.1:8080
    stet prove          # proves the claims
    stet test           # runs the tests, which need Node 22.15 and Chromium
    stet release        # writes the site to site/dist

## Using it

Paste each server's crontab, pick its offset, and pick the new clock. **Jobs** shows each job before
and after, **Year of runs** is a calendar of when they'll fire, and **New crontab** has the merged
file to copy or download. Each job gets one of three verdicts.

| Verdict | Meaning | For example, from UTC+09:00 to UTC |
|-|-|-|
| Exact | The same instants, once each, in every year | `0 3 * * 1` becomes `0 18 * * 0` |
| Exact in 2027 | The same in the previewed year. The runs that change in the next year that goes wrong are listed | `0 1 1 * *` becomes the last day of each month, and cron can't tell when February has 29 |
| Not exact | The runs that it gains or loses in the previewed year are listed | `0 1 * 3 1` becomes Sundays in March, and misses Sunday 28 February |

The lines are chosen to last from year to year. **Fit to 2027's dates** makes an inexact job exact
for the previewed year, by naming dates that will be wrong in others.

## The rules, and how they're checked

These are proved, for every schedule, pair of offsets and year from 2000 to 2099.

- **A job is marked exact, in either way, just when** one new line fires at each instant of the
  previewed year that the original does, and none fires at any other. So no run is doubled.
- **Any other job's list is complete and true.** It has each minute of that year at which the two
  differ, once and in order, and nothing else.
- **The command isn't altered.** It's the rest of the line, byte for byte, from the word after the
  schedule, and each new line is a checked schedule, a space and that command.
- **A remembered verdict is never used** for another schedule, offset or year.

The proofs are about calls that return, and they take for granted what a cron line means. So these
are only tested.

- Reading a schedule, the calendar, and when a line fires. They're compared with Stet's own cron
  library on generated schedules, as are whole years of gained and lost runs.
- The planner. It only makes suggestions, and what it writes is read back and checked as above. Tests
  cover how few lines it finds, that it never doubles a run, and that a fit is exact. It may not find
  the fewest lines possible.
- That "Exact" holds in later years. The check is run on each of the 14 calendars that a year can have.
- Splitting a crontab into lines and telling their kinds apart, putting the merged file together,
  the cautions beside it, and all that the page draws.

## What it takes cron to be

- Lines are read as Vixie cron and cronie read them. A day matches its date *or* its weekday, unless
  one of the two begins with `*`. A job that needs both is always fitted to the year if its days move.
- Offsets are fixed, and chosen from those that the world uses. Daylight saving isn't followed.
- The previewed year runs from January to December on the new clock.
- Each line is rewritten by itself, so two lines with one command aren't joined.
- Comments, settings and `@reboot` jobs are copied. The page warns if a setting will now reach another
  server's jobs, if two servers have the same command, or if a command calls `date`.
- `L`, `W`, `#`, `?`, backward ranges and jobs below a `CRON_TZ` aren't converted, and nor is a line
  whose sixth word begins with `*` or `?`. Each is explained, and is left in the merged file as a comment.

## The code

site/src/rules has no state or views. A line goes through crontab.stet, planner.stet and audit.stet,
and conversion.stet gives the verdict. site/src/workspace.stet has the state, and site/src/views draws it.
With 200 jobs, a new clock or year took about a second and a half here, and a key a tenth of a second.

It uses Stet's look, code_view, data_table, tabs, toasts, tooltips and icons. These were left out:

- combobox, since a plain select holds the 40 offsets and can't be left half filled.
- diff_view, since one line becomes several, and the runs matter more than the words that changed.
- panes, since the two columns stack on a narrow screen.
- dialog and undo, since removing a server is reversed from its toast, and a field has the browser's undo.
- uploads, since a crontab is printed by `crontab -l` and pasted, and nothing is sent anywhere.
- list_keys, since it moves along one axis and the calendar has two.
