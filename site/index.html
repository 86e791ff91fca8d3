<!doctype html>
<html lang="en">
<head>
  <meta charset="utf-8">
  <meta name="viewport" content="width=device-width, initial-scale=1">
  <title>Curved Headline Fitter</title>
  <meta name="description" content="Run a thumbnail’s headline along a curve, with no letters colliding, and check it at tiny sizes.">
  <link rel="icon" href="/icon.svg">
  %SCRIPTS%
  %STYLES%
</head>
<body></body>
</html>
