Harness  Connectors  Splices  Wires  Total mm  Models
H1                2        0      1      1310  Old City Retro
H2                2        0      1      1310  Kick

=== H1, for Old City Retro ===

H1 Cutting list
Wire  Signal  Color  Size mm2  Cut mm  From     To      Path mm  Slack mm  Load A  Fuse A
W1    12V     red         0.5    1310  POWER.1  HEAD.1     1200       110       3       5

H1 Splices
none

H1 Fuses
none

H1 Pin chart
Connector  Housing  At   Pin  Signal  Wire  Color  Size mm2  Goes to
POWER      XT30     bay  1    12V     W1    red         0.5  HEAD.1
HEAD       SM-1P    bar  1    12V     W1    red         0.5  POWER.1

H1 Continuity tests
Test  Signal  From     To      Expect
T1    12V     POWER.1  HEAD.1  closed

=== H2, for Kick ===

H2 Cutting list
Wire  Signal  Color  Size mm2  Cut mm  From     To      Path mm  Slack mm  Load A  Fuse A
W1    12V     red         0.2    1310  POWER.1  HEAD.1     1200       110     0.4

H2 Splices
none

H2 Fuses
none

H2 Pin chart
Connector  Housing  At   Pin  Signal  Wire  Color  Size mm2  Goes to
POWER      XT30     bay  1    12V     W1    red         0.2  HEAD.1
HEAD       SM-1P    bar  1    12V     W1    red         0.2  POWER.1

H2 Continuity tests
Test  Signal  From     To      Expect
T1    12V     POWER.1  HEAD.1  closed
