; The usual hatching, after Silvester Petra Sancta. The sizes are in pixels, and suit 600 dpi.
(argent  blank)
(or      dots (every 16) (weight 3))
(gules   vertical (every 10) (weight 2))
(azure   horizontal (every 10) (weight 2))
(vert    falling (every 14) (weight 3))
(purpure rising (every 14) (weight 3))
(sable   horizontal vertical (every 8) (weight 2))
