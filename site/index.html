<!doctype html>
<html lang="en">
<head>
  <meta charset="utf-8">
  <meta name="viewport" content="width=device-width, initial-scale=1">
  <title>Unscrew the Unicorn</title>
  <meta name="description" content="Match spiral horns to the holes they left in an oak, and free the unicorn who is still stuck.">
  <link rel="icon" href="icon.svg">
  %SCRIPTS%
  %STYLES%
</head>
<body></body>
</html>
