<!doctype html>
<html lang="en">
<head>
  <meta charset="utf-8">
  <meta name="viewport" content="width=device-width, initial-scale=1">
  <meta name="description" content="A word game on Saturn's moon Titan, where every word brings rain that moves the shoreline.">
  <meta name="theme-color" content="#170d0b">
  <link rel="icon" href="/icon.svg">
  <title>Shorelines of Titan</title>
  %SCRIPTS%
  %STYLES%
</head>
<body></body>
</html>
