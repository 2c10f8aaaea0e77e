<!doctype html>
<html lang="en">
<head>
  <meta charset="utf-8">
  <meta name="viewport" content="width=device-width, initial-scale=1">
  <title>Shipment Terms and Papers</title>
  <meta name="description" content="See who pays, who bears the risk and who holds the papers at every stage of a shipment.">
  %SCRIPTS%
  %STYLES%
</head>
<body></body>
</html>
