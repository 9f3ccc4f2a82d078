Harness  Connectors  Splices  Wires  Total mm  Models
H1                2        0      1       750  City Tour

=== H1, for City Tour ===

H1 Cutting list
Wire  Signal  Color  Size mm2  Cut mm  From     To      Path mm  Slack mm  Load A
W1    12V     red         0.5     750  POWER.1  HEAD.1      700        50       3

H1 Splices
none

H1 Pin chart
Connector  Housing  At    Pin  Signal  Wire  Color  Size mm2  Goes to
POWER      SM       neck  1    12V     W1    red         0.5  HEAD.1
HEAD       SM       bar   1    12V     W1    red         0.5  POWER.1

H1 Continuity tests
Test  Signal  From     To      Expect
T1    12V     POWER.1  HEAD.1  closed
