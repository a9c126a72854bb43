<!doctype html>
<html lang="en">
<head>
  <meta charset="utf-8">
  <meta name="viewport" content="width=device-width, initial-scale=1">
  <title>Relief Radio Message Desk</title>
  <meta name="description" content="A message board that fills short radio contacts by urgency, and sends corrections after every station that heard the old wording.">
  <link rel="icon" href="/icon.svg">
  %SCRIPTS%
  %STYLES%
</head>
<body></body>
</html>
