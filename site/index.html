<!doctype html>
<html lang="en">
<head>
  <meta charset="utf-8">
  <meta name="viewport" content="width=device-width, initial-scale=1">
  <title>Curves from Straight Thread</title>
  <meta name="description" content="Draw a curve, and get the nail numbers to wind it from straight thread.">
  %SCRIPTS%
  %STYLES%
</head>
<body></body>
</html>
