<!doctype html>
<html lang="en">
<head>
  <meta charset="utf-8">
  <meta name="viewport" content="width=device-width, initial-scale=1">
  <title>Wading a Stream Gauging</title>
  <meta name="description" content="Measure a simulated river with a tape, a rod and a current meter, and then see what you missed.">
  %SCRIPTS%
  %STYLES%
</head>
<body></body>
</html>
