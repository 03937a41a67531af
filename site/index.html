<!doctype html>
<html lang="en">
<head>
  <meta charset="utf-8">
  <meta name="viewport" content="width=device-width, initial-scale=1">
  <title>Importance Flows Through Links</title>
  <meta name="description" content="Release wandering readers onto a tiny web, and rewire it to see why one good link can outweigh a dozen poor ones.">
  %SCRIPTS%
  %STYLES%
</head>
<body></body>
</html>
