<!doctype html>
<html lang="en">
<head>
  <meta charset="utf-8">
  <meta name="viewport" content="width=device-width, initial-scale=1">
  <title>One Toss to Supper</title>
  <meta name="description" content="A gentle platform game in which stir-fried morning glory crosses a busy street, with the cook’s first throw as its only jump.">
  <link rel="icon" href="/icon.svg">
  %SCRIPTS%
  %STYLES%
</head>
<body></body>
</html>
