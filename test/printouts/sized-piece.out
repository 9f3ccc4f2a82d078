Harness  Connectors  Splices  Wires  Total mm  Models
H1                2        0      4      1430  City

=== H1, for City ===

H1 Cutting list
Wire  Signal  Color  Size mm2  Cut mm  From     To         Path mm  Slack mm  Load A  Fuse A
W1    12V     red           4      45  POWER.1  F1               0        45     0.3      30
W2    12V     red         0.2     340  F1       F2             300        40     0.3       1
W3    12V     red         0.5     800  F2       F3             700       100     0.3       1
W4    12V     red         0.2     245  F3       DISPLAY.1      200        45     0.3       1

H1 Splices
none

H1 Fuses
Fuse  Signal  At    Toward  Rating A  Load A  Wires
F1    12V     deck  neck           1     0.3  W1 W2
F2    12V     neck  bar            1     0.3  W2 W3
F3    12V     bar   neck           1     0.3  W3 W4

H1 Pin chart
Connector  Housing  At    Pin  Signal  Wire  Color  Size mm2  Goes to
POWER      SM       deck  1    12V     W1    red           4  F1
DISPLAY    SM       grip  1    12V     W4    red         0.2  F3

H1 Continuity tests
Test  Signal  From     To         Expect
T1    12V     POWER.1  DISPLAY.1  closed
