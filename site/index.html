<!doctype html>
<html lang="en">
<head>
  <meta charset="utf-8">
  <meta name="viewport" content="width=device-width, initial-scale=1">
  <title>Two Gauges, One Rainfall Record</title>
  <meta name="description" content="Reconcile a hand-read rain gauge with its automatic neighbor into one daily record.">
  <link rel="icon" href="icon.svg">
  %SCRIPTS%
  %STYLES%
</head>
<body></body>
</html>
