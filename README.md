# rain
A library for C programs that reads and writes table-driven rainfall bulletins, in a simplified
relative of BUFR.
