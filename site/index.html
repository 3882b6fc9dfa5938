<!doctype html>
<html lang="en">
<head>
  <meta charset="utf-8">
  <meta name="viewport" content="width=device-width, initial-scale=1">
  <title>The Line Leads Out</title>
  <meta name="description" content="Lay a guideline through a flooded cave, and then follow it out by touch alone.">
  <meta name="theme-color" content="#07090b">
  %SCRIPTS%
  %STYLES%
</head>
<body></body>
</html>
