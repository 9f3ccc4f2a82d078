Harness  Connectors  Splices  Wires  Total mm  Models
H1                6        2     11      8210  轻风
H2                8        5     20     12200  城市 城市Plus
H3                8        5     20     12200  夜行
H4                9        7     24     12820  远航

=== H1, for 轻风 ===

H1 Cutting list
Wire  Signal    Color  Size mm2  Cut mm  From        To          Path mm  Slack mm  Load A
W1    BAT+      红          1.5     230  CTRL-PWR.1  BATTERY.1       180        50      14
W2    BAT-      黑          1.5     230  CTRL-PWR.2  BATTERY.2       180        50      14
W3    12V       橙          0.2    1490  CTRL-IO.1   THROTTLE.1     1350       140    0.02
W4    GND       黑白        0.2      90  S1          S2               60        30    0.02
W5    GND       黑白        0.2    1190  S1          CTRL-IO.2      1060       130    0.27
W6    GND       黑白        0.2     270  S2          THROTTLE.2      230        40    0.02
W7    GND       黑白        0.2     270  S2          LEVER.2         230        40       0
W8    GND       黑白        0.2     150  S1          HEAD.2          110        40    0.25
W9    LIGHTS    黄          0.2    1310  CTRL-IO.3   HEAD.1         1170       140    0.25
W10   THROTTLE  蓝          0.2    1490  CTRL-IO.6   THROTTLE.3     1350       140       0
W11   BRAKE     紫          0.2    1490  CTRL-IO.7   LEVER.1        1350       140       0

H1 Splices
Splice  Signal  At        Wires
S1      GND     stem-top  W4 W5 W8
S2      GND     dash      W4 W6 W7

H1 Pin chart
Connector  Housing  At              Pin  Signal    Wire   Color  Size mm2  Goes to
CTRL-PWR   XT60-F   controller-bay  1    BAT+      W1     红          1.5  BATTERY.1
CTRL-PWR   XT60-F   controller-bay  2    BAT-      W2     黑          1.5  BATTERY.2
CTRL-IO    JWPF-8   controller-bay  1    12V       W3     橙          0.2  THROTTLE.1
CTRL-IO    JWPF-8   controller-bay  2    GND       W5     黑白        0.2  S1
CTRL-IO    JWPF-8   controller-bay  3    LIGHTS    W9     黄          0.2  HEAD.1
CTRL-IO    JWPF-8   controller-bay  4    STOP      empty
CTRL-IO    JWPF-8   controller-bay  5    DATA      empty
CTRL-IO    JWPF-8   controller-bay  6    THROTTLE  W10    蓝          0.2  THROTTLE.3
CTRL-IO    JWPF-8   controller-bay  7    BRAKE     W11    紫          0.2  LEVER.1
CTRL-IO    JWPF-8   controller-bay  8              empty
BATTERY    XT60-M   battery-bay     1    BAT+      W1     红          1.5  CTRL-PWR.1
BATTERY    XT60-M   battery-bay     2    BAT-      W2     黑          1.5  CTRL-PWR.2
THROTTLE   SM-3P    right-grip      1    12V       W3     橙          0.2  CTRL-IO.1
THROTTLE   SM-3P    right-grip      2    GND       W6     黑白        0.2  S2
THROTTLE   SM-3P    right-grip      3    THROTTLE  W10    蓝          0.2  CTRL-IO.6
LEVER      SM-2P    left-grip       1    BRAKE     W11    紫          0.2  CTRL-IO.7
LEVER      SM-2P    left-grip       2    GND       W7     黑白        0.2  S2
HEAD       SM-2P    headlight       1    LIGHTS    W9     黄          0.2  CTRL-IO.3
HEAD       SM-2P    headlight       2    GND       W8     黑白        0.2  S1

H1 Continuity tests
Test  Signal    From        To                         Expect
T1    BAT+      CTRL-PWR.1  BATTERY.1                  closed
T2    BAT-      CTRL-PWR.2  BATTERY.2                  closed
T3    12V       CTRL-IO.1   THROTTLE.1                 closed
T4    GND       CTRL-IO.2   THROTTLE.2                 closed
T5    GND       CTRL-IO.2   LEVER.2                    closed
T6    GND       CTRL-IO.2   HEAD.2                     closed
T7    LIGHTS    CTRL-IO.3   HEAD.1                     closed
T8    THROTTLE  CTRL-IO.6   THROTTLE.3                 closed
T9    BRAKE     CTRL-IO.7   LEVER.1                    closed
T10   BAT+      CTRL-PWR.1  every pin not on BAT+      open
T11   BAT-      CTRL-PWR.2  every pin not on BAT-      open
T12   12V       CTRL-IO.1   every pin not on 12V       open
T13   GND       CTRL-IO.2   every pin not on GND       open
T14   LIGHTS    CTRL-IO.3   every pin not on LIGHTS    open
T15   THROTTLE  CTRL-IO.6   every pin not on THROTTLE  open
T16   BRAKE     CTRL-IO.7   every pin not on BRAKE     open

=== H2, for 城市 城市Plus ===

H2 Cutting list
Wire  Signal    Color  Size mm2  Cut mm  From        To          Path mm  Slack mm  Load A
W1    BAT+      红          1.5     230  CTRL-PWR.1  BATTERY.1       180        50      14
W2    BAT-      黑          1.5     230  CTRL-PWR.2  BATTERY.2       180        50      14
W3    12V       橙          0.2    1250  S1          CTRL-IO.1      1120       130    0.32
W4    12V       橙          0.2      40  S1          DISPLAY.1         0        40     0.3
W5    12V       橙          0.2     270  S1          THROTTLE.1      230        40    0.02
W6    GND       黑白        0.2    1180  S2          S3             1060       120    0.57
W7    GND       黑白        0.2      90  S3          S4               60        30    0.32
W8    GND       黑白        0.2      40  S2          CTRL-IO.2         0        40    0.77
W9    GND       黑白        0.2      40  S4          DISPLAY.2         0        40     0.3
W10   GND       黑白        0.2     270  S4          THROTTLE.2      230        40    0.02
W11   GND       黑白        0.2     270  S4          LEVER.2         230        40       0
W12   GND       黑白        0.2     150  S3          HEAD.2          110        40    0.25
W13   GND       黑白        0.2     850  S2          TAIL.2          780        70     0.2
W14   LIGHTS    黄          0.2      40  S5          CTRL-IO.3         0        40     0.3
W15   LIGHTS    黄          0.2    1300  S5          HEAD.1         1170       130    0.25
W16   LIGHTS    黄          0.2     850  S5          TAIL.1          780        70    0.05
W17   STOP      棕          0.2     860  CTRL-IO.4   TAIL.3          780        80    0.15
W18   DATA      绿          0.2    1260  CTRL-IO.5   DISPLAY.3      1120       140       0
W19   THROTTLE  蓝          0.2    1490  CTRL-IO.6   THROTTLE.3     1350       140       0
W20   BRAKE     紫          0.2    1490  CTRL-IO.7   LEVER.1        1350       140       0

H2 Splices
Splice  Signal  At              Wires
S1      12V     dash            W3 W4 W5
S2      GND     controller-bay  W6 W8 W13
S3      GND     stem-top        W6 W7 W12
S4      GND     dash            W7 W9 W10 W11
S5      LIGHTS  controller-bay  W14 W15 W16

H2 Pin chart
Connector  Housing  At              Pin  Signal    Wire   Color  Size mm2  Goes to
CTRL-PWR   XT60-F   controller-bay  1    BAT+      W1     红          1.5  BATTERY.1
CTRL-PWR   XT60-F   controller-bay  2    BAT-      W2     黑          1.5  BATTERY.2
CTRL-IO    JWPF-8   controller-bay  1    12V       W3     橙          0.2  S1
CTRL-IO    JWPF-8   controller-bay  2    GND       W8     黑白        0.2  S2
CTRL-IO    JWPF-8   controller-bay  3    LIGHTS    W14    黄          0.2  S5
CTRL-IO    JWPF-8   controller-bay  4    STOP      W17    棕          0.2  TAIL.3
CTRL-IO    JWPF-8   controller-bay  5    DATA      W18    绿          0.2  DISPLAY.3
CTRL-IO    JWPF-8   controller-bay  6    THROTTLE  W19    蓝          0.2  THROTTLE.3
CTRL-IO    JWPF-8   controller-bay  7    BRAKE     W20    紫          0.2  LEVER.1
CTRL-IO    JWPF-8   controller-bay  8              empty
BATTERY    XT60-M   battery-bay     1    BAT+      W1     红          1.5  CTRL-PWR.1
BATTERY    XT60-M   battery-bay     2    BAT-      W2     黑          1.5  CTRL-PWR.2
DISPLAY    M8-3     dash            1    12V       W4     橙          0.2  S1
DISPLAY    M8-3     dash            2    GND       W9     黑白        0.2  S4
DISPLAY    M8-3     dash            3    DATA      W18    绿          0.2  CTRL-IO.5
THROTTLE   SM-3P    right-grip      1    12V       W5     橙          0.2  S1
THROTTLE   SM-3P    right-grip      2    GND       W10    黑白        0.2  S4
THROTTLE   SM-3P    right-grip      3    THROTTLE  W19    蓝          0.2  CTRL-IO.6
LEVER      SM-2P    left-grip       1    BRAKE     W20    紫          0.2  CTRL-IO.7
LEVER      SM-2P    left-grip       2    GND       W11    黑白        0.2  S4
HEAD       SM-2P    headlight       1    LIGHTS    W15    黄          0.2  S5
HEAD       SM-2P    headlight       2    GND       W12    黑白        0.2  S3
TAIL       SM-3P    fender          1    LIGHTS    W16    黄          0.2  S5
TAIL       SM-3P    fender          2    GND       W13    黑白        0.2  S2
TAIL       SM-3P    fender          3    STOP      W17    棕          0.2  CTRL-IO.4

H2 Continuity tests
Test  Signal    From        To                         Expect
T1    BAT+      CTRL-PWR.1  BATTERY.1                  closed
T2    BAT-      CTRL-PWR.2  BATTERY.2                  closed
T3    12V       CTRL-IO.1   DISPLAY.1                  closed
T4    12V       CTRL-IO.1   THROTTLE.1                 closed
T5    GND       CTRL-IO.2   DISPLAY.2                  closed
T6    GND       CTRL-IO.2   THROTTLE.2                 closed
T7    GND       CTRL-IO.2   LEVER.2                    closed
T8    GND       CTRL-IO.2   HEAD.2                     closed
T9    GND       CTRL-IO.2   TAIL.2                     closed
T10   LIGHTS    CTRL-IO.3   HEAD.1                     closed
T11   LIGHTS    CTRL-IO.3   TAIL.1                     closed
T12   STOP      CTRL-IO.4   TAIL.3                     closed
T13   DATA      CTRL-IO.5   DISPLAY.3                  closed
T14   THROTTLE  CTRL-IO.6   THROTTLE.3                 closed
T15   BRAKE     CTRL-IO.7   LEVER.1                    closed
T16   BAT+      CTRL-PWR.1  every pin not on BAT+      open
T17   BAT-      CTRL-PWR.2  every pin not on BAT-      open
T18   12V       CTRL-IO.1   every pin not on 12V       open
T19   GND       CTRL-IO.2   every pin not on GND       open
T20   LIGHTS    CTRL-IO.3   every pin not on LIGHTS    open
T21   STOP      CTRL-IO.4   every pin not on STOP      open
T22   DATA      CTRL-IO.5   every pin not on DATA      open
T23   THROTTLE  CTRL-IO.6   every pin not on THROTTLE  open
T24   BRAKE     CTRL-IO.7   every pin not on BRAKE     open

=== H3, for 夜行 ===

H3 Cutting list
Wire  Signal    Color  Size mm2  Cut mm  From        To          Path mm  Slack mm  Load A
W1    BAT+      红          1.5     230  CTRL-PWR.1  BATTERY.1       180        50      14
W2    BAT-      黑          1.5     230  CTRL-PWR.2  BATTERY.2       180        50      14
W3    12V       橙          0.2    1250  S1          CTRL-IO.1      1120       130    0.07
W4    12V       橙          0.2      40  S1          DISPLAY.1         0        40    0.05
W5    12V       橙          0.2     270  S1          THROTTLE.1      230        40    0.02
W6    GND       黑白       0.35    1180  S2          S3             1060       120    2.57
W7    GND       黑白        0.2      90  S3          S4               60        30    0.07
W8    GND       黑白       0.35      40  S2          CTRL-IO.2         0        40    2.77
W9    GND       黑白        0.2      40  S4          DISPLAY.2         0        40    0.05
W10   GND       黑白        0.2     270  S4          THROTTLE.2      230        40    0.02
W11   GND       黑白        0.2     270  S4          LEVER.2         230        40       0
W12   GND       黑白       0.35     150  S3          HEAD.2          110        40     2.5
W13   GND       黑白        0.2     850  S2          TAIL.2          780        70     0.2
W14   LIGHTS    黄         0.35      40  S5          CTRL-IO.3         0        40    2.55
W15   LIGHTS    黄         0.35    1300  S5          HEAD.1         1170       130     2.5
W16   LIGHTS    黄          0.2     850  S5          TAIL.1          780        70    0.05
W17   STOP      棕          0.2     860  CTRL-IO.4   TAIL.3          780        80    0.15
W18   DATA      绿          0.2    1260  CTRL-IO.5   DISPLAY.3      1120       140       0
W19   THROTTLE  蓝          0.2    1490  CTRL-IO.6   THROTTLE.3     1350       140       0
W20   BRAKE     紫          0.2    1490  CTRL-IO.7   LEVER.1        1350       140       0

H3 Splices
Splice  Signal  At              Wires
S1      12V     dash            W3 W4 W5
S2      GND     controller-bay  W6 W8 W13
S3      GND     stem-top        W6 W7 W12
S4      GND     dash            W7 W9 W10 W11
S5      LIGHTS  controller-bay  W14 W15 W16

H3 Pin chart
Connector  Housing  At              Pin  Signal    Wire   Color  Size mm2  Goes to
CTRL-PWR   XT60-F   controller-bay  1    BAT+      W1     红          1.5  BATTERY.1
CTRL-PWR   XT60-F   controller-bay  2    BAT-      W2     黑          1.5  BATTERY.2
CTRL-IO    JWPF-8   controller-bay  1    12V       W3     橙          0.2  S1
CTRL-IO    JWPF-8   controller-bay  2    GND       W8     黑白       0.35  S2
CTRL-IO    JWPF-8   controller-bay  3    LIGHTS    W14    黄         0.35  S5
CTRL-IO    JWPF-8   controller-bay  4    STOP      W17    棕          0.2  TAIL.3
CTRL-IO    JWPF-8   controller-bay  5    DATA      W18    绿          0.2  DISPLAY.3
CTRL-IO    JWPF-8   controller-bay  6    THROTTLE  W19    蓝          0.2  THROTTLE.3
CTRL-IO    JWPF-8   controller-bay  7    BRAKE     W20    紫          0.2  LEVER.1
CTRL-IO    JWPF-8   controller-bay  8              empty
BATTERY    XT60-M   battery-bay     1    BAT+      W1     红          1.5  CTRL-PWR.1
BATTERY    XT60-M   battery-bay     2    BAT-      W2     黑          1.5  CTRL-PWR.2
DISPLAY    M8-3     dash            1    12V       W4     橙          0.2  S1
DISPLAY    M8-3     dash            2    GND       W9     黑白        0.2  S4
DISPLAY    M8-3     dash            3    DATA      W18    绿          0.2  CTRL-IO.5
THROTTLE   SM-3P    right-grip      1    12V       W5     橙          0.2  S1
THROTTLE   SM-3P    right-grip      2    GND       W10    黑白        0.2  S4
THROTTLE   SM-3P    right-grip      3    THROTTLE  W19    蓝          0.2  CTRL-IO.6
LEVER      SM-2P    left-grip       1    BRAKE     W20    紫          0.2  CTRL-IO.7
LEVER      SM-2P    left-grip       2    GND       W11    黑白        0.2  S4
HEAD       SM-2P    headlight       1    LIGHTS    W15    黄         0.35  S5
HEAD       SM-2P    headlight       2    GND       W12    黑白       0.35  S3
TAIL       SM-3P    fender          1    LIGHTS    W16    黄          0.2  S5
TAIL       SM-3P    fender          2    GND       W13    黑白        0.2  S2
TAIL       SM-3P    fender          3    STOP      W17    棕          0.2  CTRL-IO.4

H3 Continuity tests
Test  Signal    From        To                         Expect
T1    BAT+      CTRL-PWR.1  BATTERY.1                  closed
T2    BAT-      CTRL-PWR.2  BATTERY.2                  closed
T3    12V       CTRL-IO.1   DISPLAY.1                  closed
T4    12V       CTRL-IO.1   THROTTLE.1                 closed
T5    GND       CTRL-IO.2   DISPLAY.2                  closed
T6    GND       CTRL-IO.2   THROTTLE.2                 closed
T7    GND       CTRL-IO.2   LEVER.2                    closed
T8    GND       CTRL-IO.2   HEAD.2                     closed
T9    GND       CTRL-IO.2   TAIL.2                     closed
T10   LIGHTS    CTRL-IO.3   HEAD.1                     closed
T11   LIGHTS    CTRL-IO.3   TAIL.1                     closed
T12   STOP      CTRL-IO.4   TAIL.3                     closed
T13   DATA      CTRL-IO.5   DISPLAY.3                  closed
T14   THROTTLE  CTRL-IO.6   THROTTLE.3                 closed
T15   BRAKE     CTRL-IO.7   LEVER.1                    closed
T16   BAT+      CTRL-PWR.1  every pin not on BAT+      open
T17   BAT-      CTRL-PWR.2  every pin not on BAT-      open
T18   12V       CTRL-IO.1   every pin not on 12V       open
T19   GND       CTRL-IO.2   every pin not on GND       open
T20   LIGHTS    CTRL-IO.3   every pin not on LIGHTS    open
T21   STOP      CTRL-IO.4   every pin not on STOP      open
T22   DATA      CTRL-IO.5   every pin not on DATA      open
T23   THROTTLE  CTRL-IO.6   every pin not on THROTTLE  open
T24   BRAKE     CTRL-IO.7   every pin not on BRAKE     open

=== H4, for 远航 ===

H4 Cutting list
Wire  Signal    Color  Size mm2  Cut mm  From       To          Path mm  Slack mm  Load A
W1    BAT+      红            4      40  S1         CTRL-PWR.1        0        40      25
W2    BAT+      红            4     220  S1         BATTERY.1       180        40      25
W3    BAT+      红            4     280  S1         EXTENDER.1      240        40      25
W4    BAT-      黑            4      40  S2         CTRL-PWR.2        0        40      25
W5    BAT-      黑            4     220  S2         BATTERY.2       180        40      25
W6    BAT-      黑            4     280  S2         EXTENDER.2      240        40      25
W7    12V       橙          0.2    1250  S3         CTRL-IO.1      1120       130    0.32
W8    12V       橙          0.2      40  S3         DISPLAY.1         0        40     0.3
W9    12V       橙          0.2     270  S3         THROTTLE.1      230        40    0.02
W10   GND       黑白       0.35    1180  S4         S5             1060       120    2.82
W11   GND       黑白        0.2      90  S5         S6               60        30    0.32
W12   GND       黑白        0.5      40  S4         CTRL-IO.2         0        40    3.02
W13   GND       黑白        0.2      40  S6         DISPLAY.2         0        40     0.3
W14   GND       黑白        0.2     270  S6         THROTTLE.2      230        40    0.02
W15   GND       黑白        0.2     270  S6         LEVER.2         230        40       0
W16   GND       黑白       0.35     150  S5         HEAD.2          110        40     2.5
W17   GND       黑白        0.2     850  S4         TAIL.2          780        70     0.2
W18   LIGHTS    黄         0.35      40  S7         CTRL-IO.3         0        40    2.55
W19   LIGHTS    黄         0.35    1300  S7         HEAD.1         1170       130     2.5
W20   LIGHTS    黄          0.2     850  S7         TAIL.1          780        70    0.05
W21   STOP      棕          0.2     860  CTRL-IO.4  TAIL.3          780        80    0.15
W22   DATA      绿          0.2    1260  CTRL-IO.5  DISPLAY.3      1120       140       0
W23   THROTTLE  蓝          0.2    1490  CTRL-IO.6  THROTTLE.3     1350       140       0
W24   BRAKE     紫          0.2    1490  CTRL-IO.7  LEVER.1        1350       140       0

H4 Splices
Splice  Signal  At              Wires
S1      BAT+    controller-bay  W1 W2 W3
S2      BAT-    controller-bay  W4 W5 W6
S3      12V     dash            W7 W8 W9
S4      GND     controller-bay  W10 W12 W17
S5      GND     stem-top        W10 W11 W16
S6      GND     dash            W11 W13 W14 W15
S7      LIGHTS  controller-bay  W18 W19 W20

H4 Pin chart
Connector  Housing  At              Pin  Signal    Wire   Color  Size mm2  Goes to
CTRL-PWR   XT60-F   controller-bay  1    BAT+      W1     红            4  S1
CTRL-PWR   XT60-F   controller-bay  2    BAT-      W4     黑            4  S2
CTRL-IO    JWPF-8   controller-bay  1    12V       W7     橙          0.2  S3
CTRL-IO    JWPF-8   controller-bay  2    GND       W12    黑白        0.5  S4
CTRL-IO    JWPF-8   controller-bay  3    LIGHTS    W18    黄         0.35  S7
CTRL-IO    JWPF-8   controller-bay  4    STOP      W21    棕          0.2  TAIL.3
CTRL-IO    JWPF-8   controller-bay  5    DATA      W22    绿          0.2  DISPLAY.3
CTRL-IO    JWPF-8   controller-bay  6    THROTTLE  W23    蓝          0.2  THROTTLE.3
CTRL-IO    JWPF-8   controller-bay  7    BRAKE     W24    紫          0.2  LEVER.1
CTRL-IO    JWPF-8   controller-bay  8              empty
BATTERY    XT60-M   battery-bay     1    BAT+      W2     红            4  S1
BATTERY    XT60-M   battery-bay     2    BAT-      W5     黑            4  S2
EXTENDER   XT60-M   neck            1    BAT+      W3     红            4  S1
EXTENDER   XT60-M   neck            2    BAT-      W6     黑            4  S2
DISPLAY    M8-3     dash            1    12V       W8     橙          0.2  S3
DISPLAY    M8-3     dash            2    GND       W13    黑白        0.2  S6
DISPLAY    M8-3     dash            3    DATA      W22    绿          0.2  CTRL-IO.5
THROTTLE   SM-3P    right-grip      1    12V       W9     橙          0.2  S3
THROTTLE   SM-3P    right-grip      2    GND       W14    黑白        0.2  S6
THROTTLE   SM-3P    right-grip      3    THROTTLE  W23    蓝          0.2  CTRL-IO.6
LEVER      SM-2P    left-grip       1    BRAKE     W24    紫          0.2  CTRL-IO.7
LEVER      SM-2P    left-grip       2    GND       W15    黑白        0.2  S6
HEAD       SM-2P    headlight       1    LIGHTS    W19    黄         0.35  S7
HEAD       SM-2P    headlight       2    GND       W16    黑白       0.35  S5
TAIL       SM-3P    fender          1    LIGHTS    W20    黄          0.2  S7
TAIL       SM-3P    fender          2    GND       W17    黑白        0.2  S4
TAIL       SM-3P    fender          3    STOP      W21    棕          0.2  CTRL-IO.4

H4 Continuity tests
Test  Signal    From        To                         Expect
T1    BAT+      CTRL-PWR.1  BATTERY.1                  closed
T2    BAT+      CTRL-PWR.1  EXTENDER.1                 closed
T3    BAT-      CTRL-PWR.2  BATTERY.2                  closed
T4    BAT-      CTRL-PWR.2  EXTENDER.2                 closed
T5    12V       CTRL-IO.1   DISPLAY.1                  closed
T6    12V       CTRL-IO.1   THROTTLE.1                 closed
T7    GND       CTRL-IO.2   DISPLAY.2                  closed
T8    GND       CTRL-IO.2   THROTTLE.2                 closed
T9    GND       CTRL-IO.2   LEVER.2                    closed
T10   GND       CTRL-IO.2   HEAD.2                     closed
T11   GND       CTRL-IO.2   TAIL.2                     closed
T12   LIGHTS    CTRL-IO.3   HEAD.1                     closed
T13   LIGHTS    CTRL-IO.3   TAIL.1                     closed
T14   STOP      CTRL-IO.4   TAIL.3                     closed
T15   DATA      CTRL-IO.5   DISPLAY.3                  closed
T16   THROTTLE  CTRL-IO.6   THROTTLE.3                 closed
T17   BRAKE     CTRL-IO.7   LEVER.1                    closed
T18   BAT+      CTRL-PWR.1  every pin not on BAT+      open
T19   BAT-      CTRL-PWR.2  every pin not on BAT-      open
T20   12V       CTRL-IO.1   every pin not on 12V       open
T21   GND       CTRL-IO.2   every pin not on GND       open
T22   LIGHTS    CTRL-IO.3   every pin not on LIGHTS    open
T23   STOP      CTRL-IO.4   every pin not on STOP      open
T24   DATA      CTRL-IO.5   every pin not on DATA      open
T25   THROTTLE  CTRL-IO.6   every pin not on THROTTLE  open
T26   BRAKE     CTRL-IO.7   every pin not on BRAKE     open
