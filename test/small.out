Harness  Connectors  Splices  Wires  Total mm  Models
H1                2        0      2      2220  City Retro
H2                3        2      6      3230  Tour

=== H1, for City Retro ===

H1 Cutting list
Wire  Signal  Color  Size mm2  Cut mm  From     To      Path mm  Slack mm  Load A
W1    12V     red        0.35    1110  POWER.1  HEAD.1     1000       110     2.9
W2    GND     black      0.35    1110  POWER.2  HEAD.2     1000       110     2.9

=== H2, for Tour ===

H2 Cutting list
Wire  Signal  Color  Size mm2  Cut mm  From  To       Path mm  Slack mm  Load A
W1    12V     red        0.75      35  S1    POWER.1        0        35     3.1
W2    12V     red        0.35    1095  S1    HEAD.1      1000        95     2.9
W3    12V     red        0.35     485  S1    TAIL.1       450        35     0.2
W4    GND     black      0.75      35  S2    POWER.2        0        35     3.1
W5    GND     black      0.35    1095  S2    HEAD.2      1000        95     2.9
W6    GND     black      0.35     485  S2    TAIL.2       450        35     0.2
