<!doctype html>
<html lang="en">
<head>
  <meta charset="utf-8">
  <meta name="viewport" content="width=device-width, initial-scale=1">
  <title>Before the Coffee Cools</title>
  <meta name="description" content="Tell a fading dream at breakfast, while your listener’s helpful guesses slip into the gaps.">
  <link rel="icon" href="/icon.svg">
  %SCRIPTS%
  %STYLES%
</head>
<body></body>
</html>
