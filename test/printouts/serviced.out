Harness  Connectors  Splices  Wires  Total mm  Models
H1                2        1      3      1065  City

=== H1, for City ===

H1 Cutting list
Wire  Signal  Color  Size mm2  Cut mm  From  To       Path mm  Slack mm  Load A
W1    12V     red        0.35      35  S1    POWER.1        0        35     0.4
W2    12V     red        0.35      35  S1    POWER.2        0        35     0.4
W3    12V     red        0.35     995  S1    HEAD.1       900        95     0.4

H1 Splices
Splice  Signal  At    Wires
S1      12V     deck  W1 W2 W3

H1 Pin chart
Connector  Housing  At    Pin  Signal  Wire  Color  Size mm2  Goes to
POWER      XT#30    deck  1    12V     W1    red        0.35  S1
POWER      XT#30    deck  2    12V     W2    red        0.35  S1
HEAD       SM-1P    bar   1    12V     W3    red        0.35  S1

H1 Continuity tests
Test  Signal  From     To       Expect
T1    12V     POWER.1  POWER.2  closed
T2    12V     POWER.1  HEAD.1   closed
