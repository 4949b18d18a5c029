{
  "widths": [320, 359, 360, 390, 399, 400, 479, 480, 599, 600, 699, 700, 999, 1000, 1499, 1500],
  "heights": [320, 479, 480, 639, 640, 900, 1000]
}
