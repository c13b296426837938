<!doctype html>
<html lang="en">
<head>
  <meta charset="utf-8">
  <meta name="viewport" content="width=device-width, initial-scale=1">
  <title>Bathtub Curve and Burn-In</title>
  <meta name="description" content="Fit a bathtub curve to life test records, and find the cheapest length of burn-in.">
  <link rel="icon" href="/icon.svg">
  %SCRIPTS%
  %STYLES%
</head>
<body></body>
</html>
