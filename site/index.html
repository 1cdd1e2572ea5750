<!doctype html>
<html lang="en">
<head>
  <meta charset="utf-8">
  <meta name="viewport" content="width=device-width, initial-scale=1">
  <meta name="description" content="See which edits to an invoice layout would break your customers, with an example of each.">
  <title>Invoice Layout Change Checker</title>
  %SCRIPTS%
  %STYLES%
</head>
<body></body>
</html>
