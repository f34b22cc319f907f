# Job Schedule Time Shifter

A web page, written in Stet, that rewrites cron lines from several servers for one clock.
