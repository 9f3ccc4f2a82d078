Harness  Connectors  Splices  Wires  Total mm  Models
H1                2        0      2      2220  City Retro

=== H1, for City Retro ===

H1 Cutting list
Wire  Signal  Color  Size mm2  Cut mm  From     To      Path mm  Slack mm  Load A
W1    12V     red        0.35    1110  POWER.1  HEAD.1     1000       110     2.9
W2    GND     black      0.35    1110  POWER.2  HEAD.2     1000       110     2.9

H1 Splices
none

H1 Pin chart
Connector  Housing  At         Pin  Signal  Wire  Color  Size mm2  Goes to
POWER      XT30     deck       1    12V     W1    red        0.35  HEAD.1
POWER      XT30     deck       2    GND     W2    black      0.35  HEAD.2
HEAD       SM-2P    handlebar  1    12V     W1    red        0.35  POWER.1
HEAD       SM-2P    handlebar  2    GND     W2    black      0.35  POWER.2

H1 Continuity tests
Test  Signal  From     To                    Expect
T1    12V     POWER.1  HEAD.1                closed
T2    GND     POWER.2  HEAD.2                closed
T3    12V     POWER.1  every pin not on 12V  open
T4    GND     POWER.2  every pin not on GND  open
