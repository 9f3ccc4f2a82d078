Harness  Connectors  Splices  Wires  Total mm  Models
H1                2        0      1      1510  Basic
H2                2        0      1      1110  City
H3                3        1      3      1565  Night

=== H1, for Basic ===

H1 Cutting list
Wire  Signal  Color  Size mm2  Cut mm  From     To      Path mm  Slack mm  Load A
W1    12V     red        0.75    1510  POWER.1  TAIL.1     1400       110     0.2

H1 Splices
none

H1 Pin chart
Connector  Housing  At    Pin  Signal  Wire  Color  Size mm2  Goes to
POWER      SM       bar   1    12V     W1    red        0.75  TAIL.1
TAIL       SM       axle  1    12V     W1    red        0.75  POWER.1

H1 Continuity tests
Test  Signal  From     To      Expect
T1    12V     POWER.1  TAIL.1  closed

=== H2, for City ===

H2 Cutting list
Wire  Signal  Color  Size mm2  Cut mm  From     To      Path mm  Slack mm  Load A
W1    12V     red         0.5    1110  POWER.1  GLOW.1     1000       110     0.3

H2 Splices
none

H2 Pin chart
Connector  Housing  At    Pin  Signal  Wire  Color  Size mm2  Goes to
POWER      SM       bar   1    12V     W1    red         0.5  GLOW.1
GLOW       SM       deck  1    12V     W1    red         0.5  POWER.1

H2 Continuity tests
Test  Signal  From     To      Expect
T1    12V     POWER.1  GLOW.1  closed

=== H3, for Night ===

H3 Cutting list
Wire  Signal  Color  Size mm2  Cut mm  From  To       Path mm  Slack mm  Load A
W1    12V     red         0.5    1095  S1    POWER.1     1000        95     0.5
W2    12V     red         0.2      35  S1    GLOW.1         0        35     0.3
W3    12V     red        0.75     435  S1    TAIL.1       400        35     0.2

H3 Splices
Splice  Signal  At    Wires
S1      12V     deck  W1 W2 W3

H3 Pin chart
Connector  Housing  At    Pin  Signal  Wire  Color  Size mm2  Goes to
POWER      SM       bar   1    12V     W1    red         0.5  S1
GLOW       SM       deck  1    12V     W2    red         0.2  S1
TAIL       SM       axle  1    12V     W3    red        0.75  S1

H3 Continuity tests
Test  Signal  From     To      Expect
T1    12V     POWER.1  GLOW.1  closed
T2    12V     POWER.1  TAIL.1  closed
