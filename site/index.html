<!doctype html>
<html lang="en">
<head>
  <meta charset="utf-8">
  <meta name="viewport" content="width=device-width, initial-scale=1">
  <title>Not Quite Enough Magpies</title>
  <meta name="description" content="A textbook figure in which too few magpies carry two lovers across the Milky Way.">
  <meta name="theme-color" content="#efe3c0">
  %SCRIPTS%
  %STYLES%
</head>
<body></body>
</html>
