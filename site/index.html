<!doctype html>
<html lang="en">
<head>
  <meta charset="utf-8">
  <meta name="viewport" content="width=device-width, initial-scale=1">
  <title>The Bowerbird Disagrees</title>
  <meta name="description" content="Help a bowerbird decorate his stage, and learn his taste from what he undoes each night.">
  %SCRIPTS%
  %STYLES%
</head>
<body></body>
</html>
