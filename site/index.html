<!doctype html>
<html lang="en">
<head>
  <meta charset="utf-8">
  <meta name="viewport" content="width=device-width, initial-scale=1">
  <title>In Your Own Words</title>
  <meta name="description" content="See where your sentences still follow a source too closely.">
  %SCRIPTS%
  %STYLES%
</head>
<body></body>
</html>
