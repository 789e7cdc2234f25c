<!doctype html>
<html lang="en">
<head>
  <meta charset="utf-8">
  <meta name="viewport" content="width=device-width, initial-scale=1">
  <title>The Fossil in Slices</title>
  <meta name="description" content="A shading puzzle in three dimensions. Read the scan, mark the bone, and crumble the rock away.">
  <link rel="icon" href="/icon.svg">
  %SCRIPTS%
  %STYLES%
</head>
<body></body>
</html>
