# One company's table and slack, for all of its frames. These ratings are only an illustration.
gauge 0.2mm2   1A
gauge 0.35mm2  3A
gauge 0.5mm2   5A
gauge 0.75mm2  8A
gauge 1.5mm2  15A
gauge 2.5mm2  22A
gauge 4mm2    32A

slack pin 25mm
slack splice 15mm
