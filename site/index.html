<!doctype html>
<html lang="en">
<head>
  <meta charset="utf-8">
  <meta name="viewport" content="width=device-width, initial-scale=1">
  <meta name="description" content="Tick who has dropped out of a company volleyball match, and see who can stand in.">
  <title>Find a Lunchtime Substitute</title>
  <link rel="icon" href="ball.svg">
  %SCRIPTS%
  %STYLES%
</head>
<body></body>
</html>
