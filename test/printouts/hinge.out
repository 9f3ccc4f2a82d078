Harness  Connectors  Splices  Wires  Total mm  Models
H1                2        0      2      1900  Night

=== H1, for Night ===

H1 Cutting list
Wire  Signal  Color  Size mm2  Cut mm  From     To      Path mm  Slack mm  Load A
W1    12V     red         1.5     950  POWER.1  HEAD.1      900        50   5.001
W2    DATA    green       0.5     950  POWER.2  HEAD.2      900        50       0

H1 Splices
none

H1 Pin chart
Connector  Housing  At    Pin  Signal  Wire  Color  Size mm2  Goes to
POWER      SM-2P    deck  1    12V     W1    red         1.5  HEAD.1
POWER      SM-2P    deck  2    DATA    W2    green       0.5  HEAD.2
HEAD       SM-2P    bar   1    12V     W1    red         1.5  POWER.1
HEAD       SM-2P    bar   2    DATA    W2    green       0.5  POWER.2

H1 Continuity tests
Test  Signal  From     To                     Expect
T1    12V     POWER.1  HEAD.1                 closed
T2    DATA    POWER.2  HEAD.2                 closed
T3    12V     POWER.1  every pin not on 12V   open
T4    DATA    POWER.2  every pin not on DATA  open
