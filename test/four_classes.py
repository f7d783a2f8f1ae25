#!/usr/bin/env python3
"""Times a budget in the built program, on an empty album of 400 in four classes."""
import os
import resource
import subprocess

TEXT = """
    pack price: 1.00
    single price: 0.40
    order limit: 50
    duplicates in a pack: no
    class a: A1-160
    class b: B1-110
    class c: C1-80
    class d: D1-50
    slots 3: a
    slots 2: a 30, b 45, c 20, d 5
"""

# It's killed after twice the processor time that README.md gives.
ended = subprocess.run([os.environ["PROGRAM"], "-", "--budget", "100"], input=TEXT, text=True,
                       capture_output=True,
                       preexec_fn=lambda: resource.setrlimit(resource.RLIMIT_CPU, (60, 60)))
assert ended.returncode == 0, (ended.returncode, ended.stderr)
assert ended.stdout.endswith("""
  Budget  Follow the advice  Best chance  Never order
  100.00             <0.01%       <0.01%       <0.01%
  287.00              1.04%        1.04%       <0.01%
  301.00              5.00%        5.00%       <0.01%
  309.60             10.03%       10.03%       <0.01%
  324.00             26.24%       26.24%       <0.01%
  340.00             50.42%       50.42%       <0.01%
  358.00             75.53%       75.53%       <0.01%
  375.00             90.23%       90.23%       <0.01%
  386.00             95.22%       95.22%       <0.01%
  407.00             99.03%       99.03%       <0.01%
  For the best chance, order the rest as soon as the limit and your money allow.
"""), ended.stdout
