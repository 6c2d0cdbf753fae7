<!doctype html>
<html lang="en">
<head>
  <meta charset="utf-8">
  <meta name="viewport" content="width=device-width, initial-scale=1">
  <title>The Passengers Are the Engine</title>
  <meta name="description" content="Race a pumice raft west by arranging its barnacles, crabs and weed into a wave-driven paddling machine.">
  %SCRIPTS%
  %STYLES%
</head>
<body></body>
</html>
