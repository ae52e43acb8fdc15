accurate
authentic
canonical
correct
definitive
genuine
ideal
in tune
official
out of tune
proper
recommended
standard
the best
the real
the right
true
wrong
