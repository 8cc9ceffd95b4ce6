# circuits
Grows a small loop of track into an elaborate circuit, from a limited box of pieces.
