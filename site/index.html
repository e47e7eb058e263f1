<!doctype html>
<html lang="en">
<head>
  <meta charset="utf-8">
  <meta name="viewport" content="width=device-width, initial-scale=1">
  <meta name="description" content="Send climbers up a hidden trail, and work out its ropes and slides from their postcards.">
  <link rel="icon" href="/icon.svg">
  <title>The Mountain in Cloud</title>
  %SCRIPTS%
  %STYLES%
</head>
<body></body>
</html>
