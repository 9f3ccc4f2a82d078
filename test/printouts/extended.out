Harness  Connectors  Splices  Wires  Total mm  Models
H1                3        1      4       645  Tour

=== H1, for Tour ===

H1 Cutting list
Wire  Signal  Color  Size mm2  Cut mm  From  To          Path mm  Slack mm  Load A  Fuse A
W1    BAT+    red         1.5     235  S1    BATTERY.1       200        35     3.5      12
W2    BAT+    red           4      35  S1    CTRL.1            0        35     3.5      17
W3    BAT+    red         1.5     330  S1    F1              300        30     3.5      12
W4    BAT+    red           4      45  F1    EXTENDER.1        0        45     3.5      20

H1 Splices
Splice  Signal  At    Wires
S1      BAT+    deck  W1 W2 W3

H1 Fuses
Fuse  Signal  At    Toward  Rating A  Load A  Wires
F1    BAT+    neck  deck           5     3.5  W3 W4

H1 Pin chart
Connector  Housing  At    Pin  Signal  Wire  Color  Size mm2  Goes to
BATTERY    XT60     bay   1    BAT+    W1    red         1.5  S1
CTRL       XT60     deck  1    BAT+    W2    red           4  S1
EXTENDER   XT60     neck  1    BAT+    W4    red           4  F1

H1 Continuity tests
Test  Signal  From       To          Expect
T1    BAT+    BATTERY.1  CTRL.1      closed
T2    BAT+    BATTERY.1  EXTENDER.1  closed
