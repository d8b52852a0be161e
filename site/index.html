<!doctype html>
<html lang="en">
<head>
  <meta charset="utf-8">
  <meta name="viewport" content="width=device-width, initial-scale=1">
  <title>Your Nearest Salt Exit</title>
  <meta name="description" content="An invented record of elephants digging for salt, charted as the cave they ate and explained like an airline safety card.">
  %SCRIPTS%
  %STYLES%
</head>
<body></body>
</html>
