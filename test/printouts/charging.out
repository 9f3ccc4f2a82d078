Harness  Connectors  Splices  Wires  Total mm  Models
H1                3        1      3      1065  Home
H2                1        0      0         0  Swap

=== H1, for Home ===

H1 Cutting list
Wire  Signal  Color  Size mm2  Cut mm  From  To      Path mm  Slack mm  Load A
W1    CHG     red        0.75     995  S1    PACK.1      900        95       5
W2    CHG     red        0.75      35  S1    PORT.1        0        35    5.02
W3    CHG     red        0.35      35  S1    LAMP.1        0        35    0.02

H1 Splices
Splice  Signal  At   Wires
S1      CHG     bar  W1 W2 W3

H1 Pin chart
Connector  Housing  At    Pin  Signal  Wire  Color  Size mm2  Goes to
PACK       XT30     deck  1    CHG     W1    red        0.75  S1
PORT       GX12     bar   1    CHG     W2    red        0.75  S1
LAMP       SM-1P    bar   1    CHG     W3    red        0.35  S1

H1 Continuity tests
Test  Signal  From    To      Expect
T1    CHG     PACK.1  PORT.1  closed
T2    CHG     PACK.1  LAMP.1  closed

=== H2, for Swap ===

H2 Cutting list
none

H2 Splices
none

H2 Pin chart
Connector  Housing  At    Pin  Signal  Wire   Color  Size mm2  Goes to
PACK       XT30     deck  1    CHG     empty

H2 Continuity tests
none
