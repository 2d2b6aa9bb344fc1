<!doctype html>
<html lang="en">
<head>
  <meta charset="utf-8">
  <meta name="viewport" content="width=device-width, initial-scale=1">
  <title>Pallet Storage Invoice</title>
  <meta name="description" content="A warehouse invoice built from goods moving in and out, with every pallet-day accounted for.">
  %SCRIPTS%
  %STYLES%
</head>
<body></body>
</html>
