<!doctype html>
<html lang="en">
<head>
  <meta charset="utf-8">
  <meta name="viewport" content="width=device-width, initial-scale=1">
  <meta name="description" content="Steer a dumbo octopus through a deep canyon by choosing words. Each hand flaps one fin.">
  <meta name="theme-color" content="#040814">
  <title>Left Fin, Right Fin</title>
  %SCRIPTS%
  %STYLES%
</head>
<body></body>
</html>
