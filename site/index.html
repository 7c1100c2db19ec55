<!doctype html>
<html lang="en">
<head>
  <meta charset="utf-8">
  <meta name="viewport" content="width=device-width, initial-scale=1">
  <title>On the Stripe: a cutting table for plaid</title>
  <meta name="description" content="Lay out costume pieces on plaid, match their seams, and find how much cloth to buy.">
  %SCRIPTS%
  %STYLES%
</head>
<body></body>
</html>
