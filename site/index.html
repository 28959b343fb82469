<!doctype html>
<html lang="en">
<head>
  <meta charset="utf-8">
  <meta name="viewport" content="width=device-width, initial-scale=1">
  <meta name="description" content="Design an ikat cloth, and get the plan for tying and dyeing its threads.">
  <title>Tied Before It's Woven</title>
  %SCRIPTS%
  %STYLES%
</head>
<body></body>
</html>
