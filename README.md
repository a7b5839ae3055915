# positional
Gives repeatedly run functions private remembered values according to where they're called.
