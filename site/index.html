<!doctype html>
<html lang="en">
<head>
  <meta charset="utf-8">
  <meta name="viewport" content="width=device-width, initial-scale=1">
  <meta name="description" content="Lay out your life as a grid of weeks, pour it into heaps, and find its chapters.">
  <link rel="icon" href="/icon.svg">
  <title>A Life in Weeks</title>
  %SCRIPTS%
  %STYLES%
</head>
<body></body>
</html>
