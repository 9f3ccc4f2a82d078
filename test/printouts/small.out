Harness  Connectors  Splices  Wires  Total mm  Models
H1                2        0      2      2220  City Retro
H2                3        2      6      3230  Tour

=== H1, for City Retro ===

H1 Cutting list
Wire  Signal  Color  Size mm2  Cut mm  From     To      Path mm  Slack mm  Load A
W1    12V     red        0.35    1110  POWER.1  HEAD.1     1000       110     2.9
W2    GND     black      0.35    1110  POWER.2  HEAD.2     1000       110     2.9

H1 Splices
none

H1 Pin chart
Connector  Housing  At         Pin  Signal  Wire   Color  Size mm2  Goes to
POWER      XT30     deck       1    12V     W1     red        0.35  HEAD.1
POWER      XT30     deck       2    GND     W2     black      0.35  HEAD.2
HEAD       SM-3P    handlebar  1    12V     W1     red        0.35  POWER.1
HEAD       SM-3P    handlebar  2    GND     W2     black      0.35  POWER.2
HEAD       SM-3P    handlebar  3            empty

H1 Continuity tests
Test  Signal  From     To                    Expect
T1    12V     POWER.1  HEAD.1                closed
T2    GND     POWER.2  HEAD.2                closed
T3    12V     POWER.1  every pin not on 12V  open
T4    GND     POWER.2  every pin not on GND  open

=== H2, for Tour ===

H2 Cutting list
Wire  Signal  Color  Size mm2  Cut mm  From  To       Path mm  Slack mm  Load A
W1    12V     red        0.75      35  S1    POWER.1        0        35     3.1
W2    12V     red        0.35    1095  S1    HEAD.1      1000        95     2.9
W3    12V     red        0.35     485  S1    TAIL.1       450        35     0.2
W4    GND     black      0.75      35  S2    POWER.2        0        35     3.1
W5    GND     black      0.35    1095  S2    HEAD.2      1000        95     2.9
W6    GND     black      0.35     485  S2    TAIL.2       450        35     0.2

H2 Splices
Splice  Signal  At    Wires
S1      12V     deck  W1 W2 W3
S2      GND     deck  W4 W5 W6

H2 Pin chart
Connector  Housing  At         Pin  Signal  Wire   Color  Size mm2  Goes to
POWER      XT30     deck       1    12V     W1     red        0.75  S1
POWER      XT30     deck       2    GND     W4     black      0.75  S2
HEAD       SM-3P    handlebar  1    12V     W2     red        0.35  S1
HEAD       SM-3P    handlebar  2    GND     W5     black      0.35  S2
HEAD       SM-3P    handlebar  3            empty
TAIL       SM-2P    tail       1    12V     W3     red        0.35  S1
TAIL       SM-2P    tail       2    GND     W6     black      0.35  S2

H2 Continuity tests
Test  Signal  From     To                    Expect
T1    12V     POWER.1  HEAD.1                closed
T2    12V     POWER.1  TAIL.1                closed
T3    GND     POWER.2  HEAD.2                closed
T4    GND     POWER.2  TAIL.2                closed
T5    12V     POWER.1  every pin not on 12V  open
T6    GND     POWER.2  every pin not on GND  open
