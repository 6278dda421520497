<!doctype html>
<html lang="en">
<head>
  <meta charset="utf-8">
  <meta name="viewport" content="width=device-width, initial-scale=1">
  <title>An Afternoon Thunderhead</title>
  <meta name="description" content="Shape the temperature and wind at each height, and a towering cloud regrows to match.">
  %SCRIPTS%
  %STYLES%
</head>
<body></body>
</html>
