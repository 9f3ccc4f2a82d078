Harness  Connectors  Splices  Wires  Total mm  Models
H1                2        0      2      2020  Basic
H2                3        1      5      3085  City

=== H1, for Basic ===

H1 Cutting list
Wire  Signal  Color   Size mm2  Cut mm  From    To       Path mm  Slack mm  Load A
W1    BRAKE   purple      0.35    1010  CTRL.1  LEVER.1      900       110       0
W2    GND     black       0.35    1010  CTRL.2  LEVER.2      900       110       0

H1 Splices
none

H1 Pin chart
Connector  Housing  At    Pin  Signal  Wire   Color   Size mm2  Goes to
CTRL       SM-3P    deck  1    BRAKE   W1     purple      0.35  LEVER.1
CTRL       SM-3P    deck  2    GND     W2     black       0.35  LEVER.2
CTRL       SM-3P    deck  3    LIGHTS  empty
LEVER      SM-2P    bar   1    BRAKE   W1     purple      0.35  CTRL.1
LEVER      SM-2P    bar   2    GND     W2     black       0.35  CTRL.2

H1 Continuity tests
Test  Signal  From    To                      Expect
T1    BRAKE   CTRL.1  LEVER.1                 closed
T2    GND     CTRL.2  LEVER.2                 closed
T3    BRAKE   CTRL.1  every pin not on BRAKE  open
T4    GND     CTRL.2  every pin not on GND    open

=== H2, for City ===

H2 Cutting list
Wire  Signal  Color   Size mm2  Cut mm  From    To       Path mm  Slack mm  Load A
W1    BRAKE   purple      0.35    1010  CTRL.1  LEVER.1      900       110       0
W2    GND     black       0.35     995  S1      CTRL.2       900        95     0.4
W3    GND     black       0.35      35  S1      LEVER.2        0        35       0
W4    GND     black       0.35      35  S1      HEAD.2         0        35     0.4
W5    LIGHTS  yellow      0.35    1010  CTRL.3  HEAD.1       900       110     0.4

H2 Splices
Splice  Signal  At   Wires
S1      GND     bar  W2 W3 W4

H2 Pin chart
Connector  Housing  At    Pin  Signal  Wire  Color   Size mm2  Goes to
CTRL       SM-3P    deck  1    BRAKE   W1    purple      0.35  LEVER.1
CTRL       SM-3P    deck  2    GND     W2    black       0.35  S1
CTRL       SM-3P    deck  3    LIGHTS  W5    yellow      0.35  HEAD.1
LEVER      SM-2P    bar   1    BRAKE   W1    purple      0.35  CTRL.1
LEVER      SM-2P    bar   2    GND     W3    black       0.35  S1
HEAD       SM-2P    bar   1    LIGHTS  W5    yellow      0.35  CTRL.3
HEAD       SM-2P    bar   2    GND     W4    black       0.35  S1

H2 Continuity tests
Test  Signal  From    To                       Expect
T1    BRAKE   CTRL.1  LEVER.1                  closed
T2    GND     CTRL.2  LEVER.2                  closed
T3    GND     CTRL.2  HEAD.2                   closed
T4    LIGHTS  CTRL.3  HEAD.1                   closed
T5    BRAKE   CTRL.1  every pin not on BRAKE   open
T6    GND     CTRL.2  every pin not on GND     open
T7    LIGHTS  CTRL.3  every pin not on LIGHTS  open
