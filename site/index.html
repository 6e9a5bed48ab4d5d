<!doctype html>
<html lang="en">
<head>
  <meta charset="utf-8">
  <meta name="viewport" content="width=device-width, initial-scale=1">
  <title>What the Glacier Kept</title>
  <meta name="description" content="Follow meltwater tunnels through a glacier, and trace what you find back to the day it was lost.">
  <meta name="theme-color" content="#07142b">
  <link rel="icon" href="/icon.svg">
  %SCRIPTS%
  %STYLES%
</head>
<body></body>
</html>
