<!doctype html>
<html lang="en">
<head>
  <meta charset="utf-8">
  <meta name="viewport" content="width=device-width, initial-scale=1">
  <title>The Rattling Tea Shelf</title>
  <meta name="description" content="Control the pile driver next door, and play a shelf of teacups.">
  <link rel="icon" href="/cup.svg">
  %SCRIPTS%
  %STYLES%
</head>
<body></body>
</html>
