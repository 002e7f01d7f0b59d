<!doctype html>
<html lang="en">
<head>
  <meta charset="utf-8">
  <meta name="viewport" content="width=device-width, initial-scale=1">
  <title>Our Day in Port</title>
  <meta name="description" content="An excursion desk that plans a day ashore for a cruise party, together or apart.">
  %SCRIPTS%
  %STYLES%
</head>
<body></body>
</html>
