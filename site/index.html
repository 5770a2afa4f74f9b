<!doctype html>
<html lang="en">
<head>
  <meta charset="utf-8">
  <meta name="viewport" content="width=device-width, initial-scale=1">
  <title>Orbiter Recorder Timeline</title>
  <meta name="description" content="Plan three days for a Mars orbiter, and see what gets lost and when the rest reaches Earth.">
  %SCRIPTS%
  %STYLES%
</head>
<body></body>
</html>
