<!doctype html>
<html lang="en">
<head>
  <meta charset="utf-8">
  <meta name="viewport" content="width=device-width, initial-scale=1">
  <title>Walruses on the Ice</title>
  <meta name="description" content="Draw a chunk of ice, dunk it and chip it while walruses haul aboard and change which way up it floats.">
  %SCRIPTS%
  %STYLES%
</head>
<body></body>
</html>
