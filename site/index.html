<!doctype html>
<html lang="en">
<head>
  <meta charset="utf-8">
  <meta name="viewport" content="width=device-width, initial-scale=1">
  <meta name="description" content="Rewrites cron lines from several servers for one clock, and checks every run of the year.">
  <title>Job Schedule Time Shifter</title>
  %SCRIPTS%
  %STYLES%
</head>
<body></body>
</html>
