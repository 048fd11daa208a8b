<!doctype html>
<html lang="en">
<head>
  <meta charset="utf-8">
  <meta name="viewport" content="width=device-width, initial-scale=1">
  <title>The Town Carillon</title>
  <meta name="description" content="Play a tower of undamped bells, and see which lingering overtones your next note will clash with.">
  %SCRIPTS%
  %STYLES%
</head>
<body></body>
</html>
