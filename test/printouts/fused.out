Harness  Connectors  Splices  Wires  Total mm  Models
H1                3        2      7      2770  City
H2                2        0      2       500  Basic

=== H1, for City ===

H1 Cutting list
Wire  Signal  Color  Size mm2  Cut mm  From  To         Path mm  Slack mm  Load A  Fuse A
W1    BAT+    red           4     235  S1    BATTERY.1      200        35    25.3      30
W2    BAT+    red           4      35  S1    CTRL.1           0        35      25      30
W3    BAT+    red           4      30  S1    F1               0        30     0.3      30
W4    BAT+    red         0.2    1105  F1    DISPLAY.1     1000       105     0.3       1
W5    BAT-    black         4     235  S2    BATTERY.2      200        35    25.3
W6    BAT-    black         4      35  S2    CTRL.2           0        35      25
W7    BAT-    black       0.2    1095  S2    DISPLAY.2     1000        95     0.3

H1 Splices
Splice  Signal  At    Wires
S1      BAT+    deck  W1 W2 W3
S2      BAT-    deck  W5 W6 W7

H1 Fuses
Fuse  Signal  At    Toward  Rating A  Load A  Wires
F1    BAT+    deck  neck           1     0.3  W3 W4

H1 Pin chart
Connector  Housing  At    Pin  Signal  Wire  Color  Size mm2  Goes to
BATTERY    XT60     bay   1    BAT+    W1    red           4  S1
BATTERY    XT60     bay   2    BAT-    W5    black         4  S2
CTRL       XT60     deck  1    BAT+    W2    red           4  S1
CTRL       XT60     deck  2    BAT-    W6    black         4  S2
DISPLAY    SM-2P    bar   1    BAT+    W4    red         0.2  F1
DISPLAY    SM-2P    bar   2    BAT-    W7    black       0.2  S2

H1 Continuity tests
Test  Signal  From       To                     Expect
T1    BAT+    BATTERY.1  CTRL.1                 closed
T2    BAT+    BATTERY.1  DISPLAY.1              closed
T3    BAT-    BATTERY.2  CTRL.2                 closed
T4    BAT-    BATTERY.2  DISPLAY.2              closed
T5    BAT+    BATTERY.1  every pin not on BAT+  open
T6    BAT-    BATTERY.2  every pin not on BAT-  open

=== H2, for Basic ===

H2 Cutting list
Wire  Signal  Color  Size mm2  Cut mm  From       To      Path mm  Slack mm  Load A  Fuse A
W1    BAT+    red           4     250  BATTERY.1  CTRL.1      200        50      25      30
W2    BAT-    black         4     250  BATTERY.2  CTRL.2      200        50      25

H2 Splices
none

H2 Fuses
none

H2 Pin chart
Connector  Housing  At    Pin  Signal  Wire  Color  Size mm2  Goes to
BATTERY    XT60     bay   1    BAT+    W1    red           4  CTRL.1
BATTERY    XT60     bay   2    BAT-    W2    black         4  CTRL.2
CTRL       XT60     deck  1    BAT+    W1    red           4  BATTERY.1
CTRL       XT60     deck  2    BAT-    W2    black         4  BATTERY.2

H2 Continuity tests
Test  Signal  From       To                     Expect
T1    BAT+    BATTERY.1  CTRL.1                 closed
T2    BAT-    BATTERY.2  CTRL.2                 closed
T3    BAT+    BATTERY.1  every pin not on BAT+  open
T4    BAT-    BATTERY.2  every pin not on BAT-  open
