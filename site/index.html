<!doctype html>
<html lang="en">
<head>
  <meta charset="utf-8">
  <meta name="viewport" content="width=device-width, initial-scale=1">
  <meta name="description" content="A word puzzle. Switch off a skyscraper's circuits until every floor spells a word, and the birds can pass.">
  <meta name="theme-color" content="#070b22">
  <link rel="icon" href="/icon.svg" type="image/svg+xml">
  <title>Lights Out for Migration</title>
  %SCRIPTS%
  %STYLES%
</head>
<body></body>
</html>
