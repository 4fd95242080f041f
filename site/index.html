<!doctype html>
<html lang="en">
<head>
  <meta charset="utf-8">
  <meta name="viewport" content="width=device-width, initial-scale=1">
  <meta name="description" content="Sorts supporters into cars for an away match, so that nobody is stranded and the driving evens out.">
  <link rel="icon" href="/icon.svg">
  <title>Away Match Carpools</title>
  %SCRIPTS%
  %STYLES%
</head>
<body></body>
</html>
