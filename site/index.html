<!doctype html>
<html lang="en">
<head>
  <meta charset="utf-8">
  <meta name="viewport" content="width=device-width, initial-scale=1">
  <title>A Cabinet of Crystals</title>
  <meta name="description" content="Grow a crystal face by face, then print a net and fold it from paper.">
  %SCRIPTS%
  %STYLES%
</head>
<body></body>
</html>
