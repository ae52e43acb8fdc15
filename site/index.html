<!doctype html>
<html lang="en">
<head>
  <meta charset="utf-8">
  <meta name="viewport" content="width=device-width, initial-scale=1">
  <title>Between the Piano Keys</title>
  <meta name="description" content="Slide the notes of an Arabic melodic mode by ear and eye, and see what is lost when a fixed keyboard has to play them.">
  <link rel="icon" href="/star.svg">
  %SCRIPTS%
  %STYLES%
</head>
<body></body>
</html>
