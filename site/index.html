<!doctype html>
<html lang="en">
<head>
  <meta charset="utf-8">
  <meta name="viewport" content="width=device-width, initial-scale=1">
  <meta name="description" content="A seminar's catalog of examples and counterexamples, which deduces what nobody wrote down.">
  <link rel="icon" href="/icon.svg">
  <title>Examples and Counterexamples</title>
  %SCRIPTS%
  %STYLES%
</head>
<body></body>
</html>
