<!doctype html>
<html lang="en">
<head>
  <meta charset="utf-8">
  <meta name="viewport" content="width=device-width, initial-scale=1">
  <title>The Folded Strip Dragon</title>
  <meta name="description" content="Choose a recipe of left and right folds, and watch a paper strip unfold into a dragon that nests with copies of itself.">
  <link rel="icon" href="icon.svg">
  %SCRIPTS%
  %STYLES%
</head>
<body></body>
</html>
