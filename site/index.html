<!doctype html>
<html lang="en">
<head>
  <meta charset="utf-8">
  <meta name="viewport" content="width=device-width, initial-scale=1">
  <title>Stand on Any Moon</title>
  <meta name="description" content="Pin the view to any moon of a ringed planet, and watch plain orbits redraw themselves as horseshoes, tadpoles and flowers.">
  %SCRIPTS%
  %STYLES%
</head>
<body></body>
</html>
