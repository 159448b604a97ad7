<!doctype html>
<html lang="en">
<head>
  <meta charset="utf-8">
  <meta name="viewport" content="width=device-width, initial-scale=1">
  <title>Do Not Touch the Valve</title>
  <meta name="description" content="A century of waterworks keepers, three lines of handover each, and one unmarked valve.">
  <link rel="icon" href="/valve.svg">
  %SCRIPTS%
  %STYLES%
</head>
<body></body>
</html>
