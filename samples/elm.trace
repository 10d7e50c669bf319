# This host's trace has lost a line.
7.00 elm mail 0 1 halted   runnable
7.02 elm mail 0 2 runnable running
8.50 elm mail 0 4 halted   runnable
