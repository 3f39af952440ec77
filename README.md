# cardmap

Lays out a member card's fields in blocks and sectors.
