<!doctype html>
<html lang="en">
<head>
  <meta charset="utf-8">
  <meta name="viewport" content="width=device-width, initial-scale=1">
  <title>Score the Rye Loaf</title>
  <meta name="description" content="Cut a design into floured dough, bake it, and take the cutting guide to your kitchen.">
  %SCRIPTS%
  %STYLES%
</head>
<body></body>
</html>
