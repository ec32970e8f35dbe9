<!doctype html>
<html lang="en">
<head>
  <meta charset="utf-8">
  <meta name="viewport" content="width=device-width, initial-scale=1">
  <title>The Doorbell Never Repeats</title>
  <meta name="description" content="A logic puzzle of five chimes. Swap neighbors, braid their paths, and never ring the same tune twice.">
  <meta name="theme-color" content="#141a33">
  <link rel="icon" href="/icon.svg">
  %SCRIPTS%
  %STYLES%
</head>
<body></body>
</html>
