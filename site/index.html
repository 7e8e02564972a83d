<!doctype html>
<html lang="en">
<head>
  <meta charset="utf-8">
  <meta name="viewport" content="width=device-width, initial-scale=1">
  <title>Staircases of Bismuth</title>
  <meta name="description" content="A stacking game for two. Grow a hollow, stepped crystal, and build the longest staircase on it.">
  <meta name="theme-color" content="#0b0818">
  <link rel="icon" href="/icon.svg">
  %SCRIPTS%
  %STYLES%
</head>
<body></body>
</html>
