Harness  Connectors  Splices  Wires  Total mm  Models
H1                2        0      3      1390  City Night
H2                2        0      3      1390  Retro

=== H1, for City Night ===

H1 Cutting list
Wire  Signal  Color  Size mm2  Cut mm  From     To      Path mm  Slack mm  Load A  Fuse A
W1    12V     red         1.5     545  POWER.1  F2          500        45     1.5      10
W2    12V     red         0.5     800  F2       F1          700       100     1.5       2
W3    12V     red         0.5      45  F1       HEAD.1        0        45     1.5       2

H1 Splices
none

H1 Fuses
Fuse  Signal  At    Toward  Rating A  Load A  Wires
F1    12V     bar   neck           2     1.5  W2 W3
F2    12V     neck  bar            2     1.5  W1 W2

H1 Pin chart
Connector  Housing  At   Pin  Signal  Wire  Color  Size mm2  Goes to
POWER      XT30     bay  1    12V     W1    red         1.5  F2
HEAD       SM-1P    bar  1    12V     W3    red         0.5  F1

H1 Continuity tests
Test  Signal  From     To      Expect
T1    12V     POWER.1  HEAD.1  closed

=== H2, for Retro ===

H2 Cutting list
Wire  Signal  Color  Size mm2  Cut mm  From     To      Path mm  Slack mm  Load A  Fuse A
W1    12V     red         1.5     545  POWER.1  F2          500        45   1.501      10
W2    12V     red         0.5     800  F2       F1          700       100   1.501       3
W3    12V     red         0.5      45  F1       HEAD.1        0        45   1.501       3

H2 Splices
none

H2 Fuses
Fuse  Signal  At    Toward  Rating A  Load A  Wires
F1    12V     bar   neck           3   1.501  W2 W3
F2    12V     neck  bar            3   1.501  W1 W2

H2 Pin chart
Connector  Housing  At   Pin  Signal  Wire  Color  Size mm2  Goes to
POWER      XT30     bay  1    12V     W1    red         1.5  F2
HEAD       SM-1P    bar  1    12V     W3    red         0.5  F1

H2 Continuity tests
Test  Signal  From     To      Expect
T1    12V     POWER.1  HEAD.1  closed
