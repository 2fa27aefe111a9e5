<!doctype html>
<html lang="en">
<head>
  <meta charset="utf-8">
  <meta name="viewport" content="width=device-width, initial-scale=1">
  <title>Dolls Within Dolls</title>
  <meta name="description" content="Toss a nesting doll across a toy shelf. Hard knocks take her shells off, and gentle drops put them back on.">
  <link rel="icon" href="/icon.svg">
  %SCRIPTS%
  %STYLES%
</head>
<body></body>
</html>
