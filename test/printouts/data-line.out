Harness  Connectors  Splices  Wires  Total mm  Models
H1                3        2      8      3480  Old New

=== H1, for Old New ===

H1 Cutting list
Wire  Signal  Color  Size mm2  Cut mm  From     To       Path mm  Slack mm  Load A  Fuse A
W1    GND     black       0.5     335  S1       POWER.1      300        35     3.1
W2    GND     black       0.5      35  S1       HORN.1         0        35       2
W3    GND     black       0.5     795  S1       DASH.1       700        95     1.5
W4    DATA    green       0.2     345  POWER.2  F1           300        45       0       0
W5    DATA    green       0.2     805  F1       DASH.2       700       105       0       0
W6    12V     red         0.5     335  S2       POWER.3      300        35     3.1       5
W7    12V     red         0.5      35  S2       HORN.2         0        35       2       5
W8    12V     red         0.5     795  S2       DASH.3       700        95     1.5       5

H1 Splices
Splice  Signal  At    Wires
S1      GND     neck  W1 W2 W3
S2      12V     neck  W6 W7 W8

H1 Fuses
Fuse  Signal  At    Toward  Rating A  Load A  Wires
F1    DATA    neck  bar            1       0  W4 W5

H1 Pin chart
Connector  Housing  At    Pin  Signal  Wire  Color  Size mm2  Goes to
POWER      SM-3P    deck  1    GND     W1    black       0.5  S1
POWER      SM-3P    deck  2    DATA    W4    green       0.2  F1
POWER      SM-3P    deck  3    12V     W6    red         0.5  S2
HORN       SM-2P    neck  1    GND     W2    black       0.5  S1
HORN       SM-2P    neck  2    12V     W7    red         0.5  S2
DASH       SM-3P    bar   1    GND     W3    black       0.5  S1
DASH       SM-3P    bar   2    DATA    W5    green       0.2  F1
DASH       SM-3P    bar   3    12V     W8    red         0.5  S2

H1 Continuity tests
Test  Signal  From     To                     Expect
T1    GND     POWER.1  HORN.1                 closed
T2    GND     POWER.1  DASH.1                 closed
T3    DATA    POWER.2  DASH.2                 closed
T4    12V     POWER.3  HORN.2                 closed
T5    12V     POWER.3  DASH.3                 closed
T6    GND     POWER.1  every pin not on GND   open
T7    DATA    POWER.2  every pin not on DATA  open
T8    12V     POWER.3  every pin not on 12V   open
