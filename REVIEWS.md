# Reviews

Both reviews below are settled. The bug and questions 1, 2, 3, 10 and 11 have been fixed. The owner kept the page as it
stands for the others, which README.md gives as limits.

## 9 January 2027, of c88b6f0

One small bug was found, in Undo. No wrong verdict, altered command, lost job or panic was found.

### What was tried

All of it was on the built page, in Chromium. No real cron was run.

- About 1,400 generated fleets (21,000 jobs) were compared with a cron written for this review. They had offsets from
  -12:00 to +14:00, years up to 2099, month ends, leap days and fits. The verdicts, first wrong years, counts of gained
  and lost runs, joined files, dropped starts and year's totals all agreed.
- 22,000 descriptions were read back from their English. They matched their lines, but for questions 2 and 3 below.
- Odd text: CRLF, tabs, byte order marks, no-break spaces, emoji, HTML, huge steps, six fields, and the page's own file.
- Removing and clearing twice, Undo in either order, a frozen tab, Back, full and damaged storage, Copy and Download.
- Size: 50 servers of 20 jobs opened in 6 s. 2,000 jobs took 13 s to open, 10 s for a new year and under 1 s for a key.

### Bugs

1. **Undoing two removals can swap the servers, which changes the settings that their jobs run with.**
   - Input: Tokyo (UTC+09:00) has `0 3 * * * backup`. Below it, London (UTC) has `MAILTO=""` and `0 4 * * * sync`.
     Remove Tokyo, and then London. Press Undo on "Removed Tokyo", and then on "Removed London".
   - Right answer: Tokyo and then London, with the same file as before. README.md says that a removal is reversed from
     its toast, and the order decides which settings a job inherits.
   - What it did: London and then Tokyo, after a reload too. `backup` is now below `MAILTO=""`, so its mail is
     thrown away. There's a new caution about MAILTO, but nothing says that the order changed, and the page has no
     way to move a server. Pressing the two Undos in the other order gives the right answer.

### For the owner to decide

These are gaps that README.md or a claim allows. Each was tried, and could hurt a user. The new clock is UTC, and
Tokyo is on UTC+09:00.

1. **Should the file warn of the years between today and the previewed one?** Give Tokyo `0 1 1 * * invoice`, step to
   2028 and fit it. The file's only warning is `REVISIT BEFORE 2029`, but installed today it misses 28 February 2027.
   Unfitted and previewed in 2029, it says `REVISIT BEFORE 2032`, though it's wrong in 2028. The year is saved, so a look
   ahead lasts until the next visit. The file's first line does name the year that was checked.
2. **Should a description say that its months limit the date too?** Tokyo's `0 1 1 * mon x` has the line
   `0 16 28 2 0 x`, which is "At 16:00, on the 28th and also on Sun in Feb". That reads as the 28th of every month, and
   with descriptions on it's the only account in words that the file has.
3. **Should a description give a step's first minute?** From UTC+05:45, `*/10 * * * *` becomes `5-55/10 * * * *`. Both
   are "Every 10 minutes around the clock, every day", though the new line never runs on the hour.
4. **Should the page's own comments be dropped when its file is pasted back?** Describe Tokyo's `0 3 * * 1 backup`, paste
   the file into a server on UTC, and choose UTC-05:00. `0 13 * * 0 backup` now has both `# At 18:00, on Sun` and
   `# At 13:00, on Sun` above it. With descriptions off it has only the wrong one, and its `# Was` line.
5. **Should a joined job's comment be set apart from the next job?** With joining and descriptions on, give Tokyo
   `0 12 * * * sync`, and New York that and `0 1 * * * other`. New York's `# JOINED: with line 1 of Tokyo` is directly above
   the description of `other`, and seems to be about it.
6. **Should Clear all turn Run once off?** Turn it on for `x`, clear all, and paste `0 5 * * * x` twice. The new jobs run
   once without that being asked for them, and drop 365 starts. The cards and the file do say so.
7. **Should a job whose day changes be cautioned, even if its command doesn't name `date`?** Tokyo's
   `0 1 * * * /opt/run-if-monday.sh` moves to 16:00 on the day before with no caution, so a script that looks at the
   weekday acts a day late.
8. **Should the planner look for more lasting lines?** Tokyo's `0 1 * 6 1` loses a run in 2026 and gains one in 2030,
   and is flagged. `0 16 31 5 */7` and `0 16 1-29 6 */7` would be right in every year.
9. **Should damaged saved data get a notice?** If it's cut short, the page opens on the example and says nothing. The
   text is kept in the browser's storage, but the page offers no way to get it back.

## 9 January 2027, a second look, of ccd94c8

No new bug was found. The code hasn't changed since the review above, so its bug and its questions are still open.

### What was tried

This one looked at the page while it's being edited, and at what it draws. All of it was on the built page, in Chromium.
No real cron was run.

- About 2,800 random edits in three long sessions: pastes, clocks, years, removals, Undo, fits and the saved switches.
  After every six, the page was compared with itself after a reload. Nothing was stale or lost.
- With joining off, 6,000 rows of the gained, lost and daily tables, with their times on both clocks, and 75,000 calendar
  days agreed with a cron written for this review. A table that shrinks while it's on a later page still shows its rows.
- Typing, Ctrl+Z, Japanese input, double clicks on Remove and Clear all, a slow load and a screen 360 pixels wide.
- Typing in one tab while another removes a server, and while two others, one of them slowed, follow 200 joined jobs.
- Lines from other crons and the shell: `TZ=`, a user column, `~`, a leading `-`, `%`, `export` and a continued line.
- 554 plain Exact jobs were pasted twice and run once, to see if the joiner beats the planner. It did for two, such as
  `*/15 * 1-31 1,12 1-6` from UTC+05:45, with six lines for eight. README.md allows that.
- Size: 20 jobs that each gain or lose 53,000 runs, 200 that run every minute, 200 settings on 20 servers, 5,000 comments
  and a command of 39,000 characters. Each opened in under 5 s, and took under half a second for a key.

### For the owner to decide

These go on from the nine above, with the same clocks. Each was seen, and could hurt a user.

10. **Should a line that isn't converted count as needing attention?** Give Tokyo `0 3 * * sat-sun backup` and
    `0 4 * * * sync`. `backup` will never run from the new file, yet the filter says "No job needs attention", and New
    crontab has no "Before you install this". The totals, the server's card and a comment in the file do say so.
11. **Should the caution about `date` allow for `TZ=`?** Give Tokyo `TZ=Asia/Tokyo` and
    `0 1 8-14 * * [ $(date +\%u) = 1 ] && bill`. The caution says that `date` "will now answer by the new clock". It
    won't, since `TZ` is copied above the job. Someone who heeds it, and changes the 1 to a 7, moves billing to Sunday.
12. **Should a line with an extra column get a caution?** Tokyo's `0 3 * * * root /opt/backup`, from a system crontab,
    and London's `0 4 * * * /opt/sync` are merged with no caution, though no one kind of crontab can run both. And
    `0 0 12 * * MON report`, which is Monday noon where seconds come first, is Exact as a monthly job, `MON report`.
13. **Should a dropped fit stay dropped?** Fit Tokyo's `0 1 * 3 1 x`, delete the line, reload, and paste it again. It's
    fitted at once, with a line for 28 February that's wrong in 2028. README.md says that editing a line drops its fit,
    but also that a fit goes by the line's text. The file does say `REVISIT BEFORE 2028`.
