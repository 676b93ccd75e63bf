<!doctype html>
<html lang="en">
<head>
  <meta charset="utf-8">
  <meta name="viewport" content="width=device-width, initial-scale=1">
  <title>Aim for That Orange</title>
  <meta name="description" content="Send a pulse of sunlight through curving air, so that it reaches a painter with the color she has mixed.">
  <meta name="theme-color" content="#0a0d22">
  <link rel="icon" href="/icon.svg">
  %SCRIPTS%
  %STYLES%
</head>
<body></body>
</html>
