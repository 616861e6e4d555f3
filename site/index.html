<!doctype html>
<html lang="en">
<head>
  <meta charset="utf-8">
  <meta name="viewport" content="width=device-width, initial-scale=1">
  <title>Bridge Up, Riders Wait</title>
  <meta name="description" content="Raise drawbridges to sort three cycling clubs, and let the barges through.">
  <meta name="theme-color" content="#22303a">
  <link rel="icon" href="icon.svg">
  %SCRIPTS%
  %STYLES%
</head>
<body></body>
</html>
