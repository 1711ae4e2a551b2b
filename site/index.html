<!doctype html>
<html lang="en">
<head>
  <meta charset="utf-8">
  <meta name="viewport" content="width=device-width, initial-scale=1">
  <title>Moths at First Light</title>
  <meta name="description" content="Breed moths to disappear against the walls of one street, with a sharp-eyed bird inspecting your work every dawn.">
  <meta name="color-scheme" content="dark">
  <link rel="icon" href="icon.svg">
  %SCRIPTS%
  %STYLES%
</head>
<body></body>
</html>
