<!doctype html>
<html lang="en">
<head>
  <meta charset="utf-8">
  <meta name="viewport" content="width=device-width, initial-scale=1">
  <title>Fix the Name on a Booking</title>
  <meta name="description" content="A call center guide that tells formatting from a correction from another traveler.">
  %SCRIPTS%
  %STYLES%
</head>
<body></body>
</html>
