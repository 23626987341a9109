<!doctype html>
<html lang="en">
<head>
  <meta charset="utf-8">
  <meta name="viewport" content="width=device-width, initial-scale=1">
  <title>Frost, Sun and Footsteps</title>
  <meta name="description" content="Tread a field of frozen potatoes as the morning thaw crosses it, and make chuño in five Andean days.">
  <meta name="theme-color" content="#1d1712">
  <link rel="icon" href="/icon.svg">
  %SCRIPTS%
  %STYLES%
</head>
<body></body>
</html>
