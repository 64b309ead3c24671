<!doctype html>
<html lang="en">
<head>
  <meta charset="utf-8">
  <meta name="viewport" content="width=device-width, initial-scale=1">
  <title>Income Share Curve</title>
  <meta name="description" content="Drag a Lorenz curve through published income bands, and see how far the Gini index can move.">
  %SCRIPTS%
  %STYLES%
</head>
<body></body>
</html>
