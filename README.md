# headway
Advises vehicles on a loop how long to hold at each stop, so that they don't bunch.
