test shortest_turn {
  [1, 2, 3, 4], 1       => (0, 4)
  [7, 1, 1, 1], 1       => (0, 2)
  [1, 1, 7, 1], 1       => (2, 2)
  [1, 7, 8, 1], 1       => (1, 3)
  [1, 2, 1, 3, 1, 2], 2 => (1, 2)
  [1, 1, 1, 1], 1       => (0, 1)
  [1, 2], 2             => (0, 1)
}
