<!doctype html>
<html lang="en">
<head>
  <meta charset="utf-8">
  <meta name="viewport" content="width=device-width, initial-scale=1">
  <title>Mushrooms of One Age</title>
  <meta name="description" content="A time-lapse of your mushrooms, grown from ruler measurements, and the curve they share.">
  %SCRIPTS%
  %STYLES%
</head>
<body></body>
</html>
