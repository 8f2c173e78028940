<!doctype html>
<html lang="en">
<head>
  <meta charset="utf-8">
  <meta name="viewport" content="width=device-width, initial-scale=1">
  <title>Battery Key: identify a home battery system</title>
  <meta name="description" content="A question key that helps a dispatcher work out how a caller's home battery is arranged, from what the caller can see.">
  <link rel="icon" href="/icon.svg">
  %SCRIPTS%
  %STYLES%
</head>
<body></body>
</html>
