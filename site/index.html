<!doctype html>
<html lang="en">
<head>
  <meta charset="utf-8">
  <meta name="viewport" content="width=device-width, initial-scale=1">
  <meta name="description" content="Steer a bead of molten lead through a stained glass town, and draw its voting districts before the bell rings.">
  <link rel="icon" href="/icon.svg">
  <title>Lead Lines Before the Bell</title>
  %SCRIPTS%
  %STYLES%
</head>
<body></body>
</html>
