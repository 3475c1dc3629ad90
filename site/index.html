<!doctype html>
<html lang="en">
<head>
  <meta charset="utf-8">
  <meta name="viewport" content="width=device-width, initial-scale=1">
  <title>Friends We Have Missed</title>
  <meta name="description" content="An attendance book that notices an absence only when it is unusual for that person.">
  <link rel="icon" href="/meetinghouse.svg">
  %SCRIPTS%
  %STYLES%
</head>
<body></body>
</html>
