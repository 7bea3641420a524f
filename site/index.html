<!doctype html>
<html lang="en">
<head>
  <meta charset="utf-8">
  <meta name="viewport" content="width=device-width, initial-scale=1">
  <title>Broadcast Week Filler</title>
  <meta name="description" content="Fills the gaps between fixed news and live sports, to the second.">
  %SCRIPTS%
  %STYLES%
</head>
<body></body>
</html>
