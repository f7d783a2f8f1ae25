#!/usr/bin/env python3
"""Times a budget in the built program, on an empty album of 400 in four classes."""
from program import album, report_on

text = album([160, 110, 80, 50], ["3: a", "2: a 30, b 45, c 20, d 5"], single="0.40")

# This allows four times README.md's 15 seconds, as a slower machine can itself take twice that. A
# development build can take longer still, so run this with `stet test --thorough --scripts`.
report = report_on(text, "--budget", "100", cpu_seconds=60)
assert report.endswith("""
  Budget  Follow the advice  Best chance  Never order
  100.00             <0.01%       <0.01%       <0.01%
  287.00              1.04%        1.04%       <0.01%
  301.00              5.00%        5.00%       <0.01%
  309.60             10.03%       10.03%       <0.01%
  324.00             26.24%       26.24%       <0.01%
  340.00             50.42%       50.42%       <0.01%
  358.00             75.53%       75.53%       <0.01%
  375.00             90.23%       90.23%       <0.01%
  386.00             95.22%       95.22%       <0.01%
  407.00             99.03%       99.03%       <0.01%
  For the best chance, order the rest as soon as the limit and your money allow.
"""), report
