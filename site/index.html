<!doctype html>
<html lang="en">
<head>
  <meta charset="utf-8">
  <meta name="viewport" content="width=device-width, initial-scale=1">
  <meta name="description" content="One rainy night in a floating market, to get your grandmother’s lucky coin back as change.">
  <title>The Coin With the Hole</title>
  %SCRIPTS%
  %STYLES%
</head>
<body></body>
</html>
