<!doctype html>
<html lang="en">
<head>
  <meta charset="utf-8">
  <meta name="viewport" content="width=device-width, initial-scale=1">
  <meta name="description" content="Grow a tiny airline by timing its flights to meet.">
  <link rel="icon" href="/icon.svg">
  <title>Change at the Hub</title>
  %SCRIPTS%
  %STYLES%
</head>
<body></body>
</html>
