Harness  Connectors  Splices  Wires  Total mm  Models
H1                4        2      6      2730  City

=== H1, for City ===

H1 Cutting list
Wire  Signal  Color  Size mm2  Cut mm  From     To         Path mm  Slack mm  Load A
W1    12V     red         0.5     780  S1       S2             700        80     0.5
W2    12V     red         0.2     335  S1       POWER.1        300        35     0.8
W3    12V     red         0.2      35  S1       HORN.1           0        35     0.3
W4    12V     red         0.2      35  S2       HEAD.1           0        35     0.4
W5    12V     red         0.2     235  S2       DISPLAY.1      200        35     0.1
W6    DATA    green       0.5    1310  POWER.2  DISPLAY.2     1200       110       0

H1 Splices
Splice  Signal  At    Wires
S1      12V     neck  W1 W2 W3
S2      12V     bar   W1 W4 W5

H1 Pin chart
Connector  Housing  At    Pin  Signal  Wire  Color  Size mm2  Goes to
POWER      SM       deck  1    12V     W2    red         0.2  S1
POWER      SM       deck  2    DATA    W6    green       0.5  DISPLAY.2
HORN       SM       neck  1    12V     W3    red         0.2  S1
HEAD       SM       bar   1    12V     W4    red         0.2  S2
DISPLAY    SM       grip  1    12V     W5    red         0.2  S2
DISPLAY    SM       grip  2    DATA    W6    green       0.5  POWER.2

H1 Continuity tests
Test  Signal  From     To                     Expect
T1    12V     POWER.1  HORN.1                 closed
T2    12V     POWER.1  HEAD.1                 closed
T3    12V     POWER.1  DISPLAY.1              closed
T4    DATA    POWER.2  DISPLAY.2              closed
T5    12V     POWER.1  every pin not on 12V   open
T6    DATA    POWER.2  every pin not on DATA  open
