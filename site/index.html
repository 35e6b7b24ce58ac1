<!doctype html>
<html lang="en">
<head>
  <meta charset="utf-8">
  <meta name="viewport" content="width=device-width, initial-scale=1">
  <title>The Average Bean</title>
  <meta name="description" content="Glimpse hundreds of drying coffee beans, mix their average color, and learn which beans your eye gave too much weight.">
  <link rel="icon" href="/bean.svg">
  %SCRIPTS%
  %STYLES%
</head>
<body></body>
</html>
