<!doctype html>
<html lang="en">
<head>
  <meta charset="utf-8">
  <meta name="viewport" content="width=device-width, initial-scale=1">
  <title>The Tune Inside the Postcard</title>
  <meta name="description" content="Compose a melody that contains itself, and hear it play at several speeds at once.">
  %SCRIPTS%
  %STYLES%
</head>
<body></body>
</html>
