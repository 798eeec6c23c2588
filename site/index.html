<!doctype html>
<html lang="en">
<head>
  <meta charset="utf-8">
  <meta name="viewport" content="width=device-width, initial-scale=1">
  <title>Lift Crew Rota</title>
  <meta name="description" content="Unrolls shift patterns and dated exceptions into a ski season’s lift rota.">
  %SCRIPTS%
  %STYLES%
</head>
<body></body>
</html>
