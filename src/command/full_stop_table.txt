When to stop buying packs
  Missing in all  Of those, foil  Of those, gold          Advice
  up to 7                    any             any  order the rest
  up to 8              2 or more             any  order the rest
  up to 8              1 or more       1 or more  order the rest
  up to 8                    any       2 or more  order the rest
  up to 9              4 or more             any  order the rest
  up to 9              3 or more       1 or more  order the rest
  up to 9              1 or more       2 or more  order the rest
  up to 9                    any       3 or more  order the rest
  up to 10             7 or more             any  order the rest
  up to 10             5 or more       1 or more  order the rest
  up to 10             3 or more       2 or more  order the rest
  up to 10             2 or more       3 or more  order the rest
  up to 10                   any       4 or more  order the rest
  up to 11             9 or more             any  order the rest
  up to 11             7 or more       1 or more  order the rest
  up to 11             5 or more       2 or more  order the rest
  up to 11             4 or more       3 or more  order the rest
  up to 11             2 or more       4 or more  order the rest
  up to 11                   any       5 or more  order the rest
  up to 12            11 or more             any  order the rest
  up to 12             9 or more       1 or more  order the rest
  up to 12             8 or more       2 or more  order the rest
  up to 12             6 or more       3 or more  order the rest
  up to 12             4 or more       4 or more  order the rest
  up to 12             3 or more       5 or more  order the rest
  up to 12             1 or more       6 or more  order the rest
  up to 12                   any       7 or more  order the rest
  up to 13            13 or more             any  order the rest
  up to 13            11 or more       1 or more  order the rest
  up to 13            10 or more       2 or more  order the rest
  up to 13             8 or more       3 or more  order the rest
  up to 13             6 or more       4 or more  order the rest
  up to 13             5 or more       5 or more  order the rest
  up to 13             3 or more       6 or more  order the rest
  up to 13             2 or more       7 or more  order the rest
  up to 13                   any       8 or more  order the rest
  up to 14            12 or more       2 or more  order the rest
  up to 14            10 or more       3 or more  order the rest
  up to 14             9 or more       4 or more  order the rest
  up to 14             7 or more       5 or more  order the rest
  up to 14             5 or more       6 or more  order the rest
  up to 14             4 or more       7 or more  order the rest
  up to 14             2 or more       8 or more  order the rest
  up to 14                   any       9 or more  order the rest
  up to 15            12 or more       3 or more  order the rest
  up to 15            11 or more       4 or more  order the rest
  up to 15             9 or more       5 or more  order the rest
  up to 15             8 or more       6 or more  order the rest
  up to 15             6 or more       7 or more  order the rest
  up to 15             4 or more       8 or more  order the rest
  up to 15             3 or more       9 or more  order the rest
  up to 15             1 or more      10 or more  order the rest
  up to 15                   any      11 or more  order the rest
  up to 16            11 or more       5 or more  order the rest
  up to 16            10 or more       6 or more  order the rest
  up to 16             8 or more       7 or more  order the rest
  up to 16             6 or more       8 or more  order the rest
  up to 16             5 or more       9 or more  order the rest
  up to 16             3 or more      10 or more  order the rest
  up to 16             1 or more      11 or more  order the rest
  up to 16                   any      12 or more  order the rest
  up to 17            10 or more       7 or more  order the rest
  up to 17             9 or more       8 or more  order the rest
  up to 17             7 or more       9 or more  order the rest
  up to 17             5 or more      10 or more  order the rest
  up to 17             4 or more      11 or more  order the rest
  up to 17             2 or more      12 or more  order the rest
  up to 17                   any      13 or more  order the rest
  up to 18             9 or more       9 or more  order the rest
  up to 18             7 or more      10 or more  order the rest
  up to 18             6 or more      11 or more  order the rest
  up to 18             4 or more      12 or more  order the rest
  up to 18             2 or more      13 or more  order the rest
  up to 18             1 or more      14 or more  order the rest
  up to 18                   any      15 or more  order the rest
  up to 19             8 or more      11 or more  order the rest
  up to 19             6 or more      12 or more  order the rest
  up to 19             5 or more      13 or more  order the rest
  up to 19             3 or more      14 or more  order the rest
  up to 19             1 or more      15 or more  order the rest
  up to 19                   any      16 or more  order the rest
  up to 20             8 or more      12 or more  order the rest
  up to 20             7 or more      13 or more  order the rest
  up to 20             5 or more      14 or more  order the rest
  up to 20             4 or more      15 or more  order the rest
  up to 20             2 or more      16 or more  order the rest
  up to 20                   any      17 or more  order the rest
  up to 21             7 or more      14 or more  order the rest
  up to 21             6 or more      15 or more  order the rest
  up to 21             4 or more      16 or more  order the rest
  up to 21             2 or more      17 or more  order the rest
  up to 21             1 or more      18 or more  order the rest
  up to 21                   any      19 or more  order the rest
  up to 22             6 or more      16 or more  order the rest
  up to 22             5 or more      17 or more  order the rest
  up to 22             3 or more      18 or more  order the rest
  up to 22             1 or more      19 or more  order the rest
  up to 22                   any      20 or more  order the rest
  up to 23             5 or more      18 or more  order the rest
  up to 23             3 or more      19 or more  order the rest
  up to 23             2 or more      20 or more  order the rest
  up to 23                   any      21 or more  order the rest
  up to 24             4 or more      20 or more  order the rest
  up to 24             2 or more      21 or more  order the rest
  up to 24             1 or more      22 or more  order the rest
  up to 24                   any      23 or more  order the rest
  up to 25             3 or more      22 or more  order the rest
  up to 25             1 or more      23 or more  order the rest
  up to 25                   any      24 or more  order the rest
  up to 26             3 or more      23 or more  order the rest
  up to 26             2 or more      24 or more  order the rest
  up to 26                   any      25 or more  order the rest
  up to 27             2 or more      25 or more  order the rest
  up to 27             1 or more      26 or more  order the rest
  up to 27                   any      27 or more  order the rest
  up to 28             1 or more      27 or more  order the rest
  up to 28                   any      28 or more  order the rest
  up to 29                   any      29 or more  order the rest
  otherwise                                           buy a pack
