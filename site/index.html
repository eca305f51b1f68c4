<!doctype html>
<html lang="en">
<head>
  <meta charset="utf-8">
  <meta name="viewport" content="width=device-width, initial-scale=1">
  <meta name="description" content="A two-button tennis scorer that shows where the match turned.">
  <link rel="icon" href="ball.svg">
  <title>Tennis Point by Point</title>
  %SCRIPTS%
  %STYLES%
</head>
<body></body>
</html>
