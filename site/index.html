<!doctype html>
<html lang="en">
<head>
  <meta charset="utf-8">
  <meta name="viewport" content="width=device-width, initial-scale=1">
  <title>Stake Readings to Ice Loss</title>
  <meta name="description" content="Work from ablation stake readings to a glacier's seasonal loss, and see how heavily it leans on each stake.">
  %SCRIPTS%
  %STYLES%
</head>
<body></body>
</html>
