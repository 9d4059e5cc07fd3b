<!doctype html>
<html lang="en">
<head>
  <meta charset="utf-8">
  <meta name="viewport" content="width=device-width, initial-scale=1">
  <title>Where the Wool Runs Out</title>
  <meta name="description" content="Follow a carpet's knot chart row by row, and see where each dye batch ends and where a change would show least.">
  <link rel="icon" href="/icon.svg">
  %SCRIPTS%
  %STYLES%
</head>
<body></body>
</html>
