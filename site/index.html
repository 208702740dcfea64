<!doctype html>
<html lang="en">
<head>
  <meta charset="utf-8">
  <meta name="viewport" content="width=device-width, initial-scale=1">
  <title>Water Meter Leak Finder</title>
  <meta name="description" content="Take a home's meter readings apart into showers, flushes and cycles, and see the leaks that are left.">
  %SCRIPTS%
  %STYLES%
</head>
<body></body>
</html>
