# promote

Tunes the difficulty of a small built-in skirmish by asynchronous successive halving.
