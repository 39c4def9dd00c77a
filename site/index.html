<!doctype html>
<html lang="en">
<head>
  <meta charset="utf-8">
  <meta name="viewport" content="width=device-width, initial-scale=1">
  <title>Peak on Saturday</title>
  <meta name="description" content="Coach a weightlifting club from a garage to the Nationals. Tiredness comes at once, and strength comes later.">
  <link rel="icon" href="/icon.svg">
  %SCRIPTS%
  %STYLES%
</head>
<body></body>
</html>
